// These tests run the real main on a simulated machine.
import server/scenarios {
  CommandResult, check_all_or_nothing, check_concurrent, power_loss, read_file, read_file_bytes,
  run_command, set_disk_fault, write_file,
}
import sim
import system { Disk }
import tasks
import ./images
import ./sectors { BadSectors }

pub fn with_tool(scene: fn()) { scenarios.run(main, autostart: false, scene) }

pub fn printed(stdout: Str) -> CommandResult { CommandResult { stdout } }

pub fn stopped(exit_code: Int, message: Str) -> CommandResult {
  CommandResult { exit_code, stderr: "cues: {message}\n" }
}

// Cue 1 is in generation 2 (header B), and cue 2 joins it in generation 3 (header A).
fn make_show() {
  for command in ["init", "add 1 --fade 3 1=100", "add 2 2=50"] {
    expect run_command("show {command}").exit_code == 0
  }
}

pub fn with_show(scene: fn()) {
  with_tool(() => {
    make_show()
    scene()
  })
}

pub const first_cue = "cue 1  fade 3s  1=100\n"
pub const both_cues = "cue 1  fade 3s  1=100\ncue 2  fade 0s  2=50\n"

pub const empty_change = "a change needs a fade or a level"

pub fn show_bytes() -> List<u8> { read_file_bytes("show") else panic("the show exists") }

pub fn damage(page: u32) {
  var image = show_bytes()
  images.damage(edit image, page)
  write_file("show", image)
}

test "whatever fails, init makes a whole file or none" with scenarios {
  with_tool(() => check_all_or_nothing("show init", reads: ["show list"]))
}

pub const largest_number = "9223372036854775.807"

test "whatever fails, an edit is complete or absent, and stays once it's confirmed" with scenarios {
  set_time_limit(120s)
  command = each(
    "add 1.5 7=70",
    "change 1 --fade 9 2=20",
    "delete 1",
    "change 1-2 3=30",
    "delete 1-2",
    "move 1-2 2",
    "copy 1-2 1.5",
  )
  with_show(() => check_all_or_nothing("show {command}", reads: ["show list"]))
}

test "whatever fails, a sheet is complete or absent" with scenarios {
  set_time_limit(120s)
  with_show(() => {
    write_file("act1", "cue 2 fade 1s 5=55\ncopy 1-2 11\ndelete 2\nchange 1-12 7=70\n")
    check_all_or_nothing(each("show apply act1", "show apply --replace act1"), reads: ["show list"])
  })
}

// Only `run_on_bad_disk` meets the bad sectors.
pub fn with_bad_sectors(bad_pages: [Int], errors_pass: Bool = false, scene: fn()) {
  scenarios.run(
    main,
    autostart: false,
    other_programs: _ => with Disk = BadSectors { pages: bad_pages, errors_pass } { main() },
    () => {
      make_show()
      scene()
    },
  )
}

pub fn run_on_bad_disk(arguments: Str) -> CommandResult {
  run_command(arguments, program: "bad disk")
}

fn wide_look(level: Int) -> Text { List.filled_by(2000, i => "{i + 1}={level}").join(" ") }

test "an edit of several pages, into reused space, is complete or absent too" with scenarios {
  set_time_limit(120s)
  with_show(() => {
    for command in [
      "add 3 {wide_look(10)}",
      "change 3 {wide_look(20)}",
      "change 3 {wide_look(30)}",
    ] {
      expect run_command("show {command}").exit_code == 0
    }

    check_all_or_nothing("show change 3 {wide_look(40)}", reads: ["show list"])
  })
}

test "whatever fails, an undo is complete or absent" with scenarios {
  set_time_limit(120s)
  with_show(() => {
    for command in ["add 3 {wide_look(10)}", "delete 2-3"] {
      expect run_command("show {command}").exit_code == 0
    }

    check_all_or_nothing("show undo", reads: ["show list"])
  })
}

test "an edit that replaces a damaged generation is complete or absent too" with scenarios {
  with_show(() => {
    damage(each(0, 6, 7))
    check_all_or_nothing("show add 5", reads: ["show list"])
  })
}

test "an edit to a file that was cut short is complete or absent too" with scenarios {
  set_time_limit(120s)
  with_show(() => {
    write_file("show", show_bytes()[..each(6 * 4096, 7 * 4096 + 100)])
    check_all_or_nothing(each("show add 5", "show add 2 2=50"), reads: ["show list"])
  })
}

test "an edit that wasn't saved doesn't bring back the one that was cut off" with scenarios {
  with_tool(() => {
    for command in ["init", "add 1 1=100"] { expect run_command("show {command}").exit_code == 0 }
    write_file("show", show_bytes()[..6 * 4096 - 1])
    before = run_command("show list")
    expect before.stdout == "" and before.stderr.contains("falling back to generation 1")

    set_disk_fault(:error_after(each(0..4)))
    failed = run_command("show add 1 1=100")
    set_disk_fault(:ok)
    expect failed.stderr.contains("cues: the edit wasn't saved: ")
    expect run_command("show list") == before
    expect run_command("show add 1 1=100").stdout == "added cue 1 (generation 3)\n"
    expect run_command("show list") == printed("cue 1  fade 0s  1=100\n")
  })
}

// An edit syncs the file and its folder, then its pages, and then its header.
test "a failed sync is reported, and the file is still usable" with scenarios {
  good_syncs = each(0..4)
  with_show(() => {
    set_disk_fault(:error_after(good_syncs))
    failed = run_command("show add 3")
    set_disk_fault(:ok)
    expect failed.exit_code == 1 and failed.stdout == ""
    outcome = if good_syncs < 3 { "wasn't saved" } else { "may or may not have been saved" }
    expect failed.stderr.lines().size == 1
    expect failed.stderr.starts_with("cues: the edit {outcome}: ")
    expect run_command("show list") == printed(both_cues)

    expect run_command("show add 4").exit_code == 0
    power_loss()
    expect run_command("show list") == printed("{both_cues}cue 4  fade 0s  blackout\n")
  })
}

test "an edit or an undo that couldn't be saved doesn't use up the undo" with scenarios {
  with_show(() => {
    set_disk_fault(:error_after(each(0..4)))
    expect run_command(each("show add 3", "show undo")).exit_code == 1
    set_disk_fault(:ok)
    expect run_command("show undo") == printed("restored generation 2 with 1 cue (generation 4)\n")
    expect run_command("show list") == printed(first_cue)
  })
}

// Holds the show's lock for each of these times in turn, and puts a locked copy in its place
// between them.
fn hold_show(times: [Duration]) {
  var held = io.open_to_write("show")
  held.lock()
  for turn, time in times {
    if turn > 0 {
      io.save("copy", held.read_all())
      next = io.open_to_write("copy")
      next.lock()
      io.rename("copy", "show")
      held = next
    }

    _ = tasks.sleep(time)
  }
}

// Runs `scene` just after another program has begun to hold the show.
pub fn with_held_show(times: [Duration], scene: fn()) {
  scenarios.run(
    main,
    autostart: false,
    other_programs: _ => {
      hold_show(times) catch e { panic("{e}") }
      0
    },
    () => {
      make_show()
      _ = scenarios.start_command("", program: "holder")
      scenarios.wait(100ms)
      scene()
    },
  )
}

// There are few cues and channels, so that steps often name the same ones. As text, 10 would sort
// before 9.
type Index = Int where 0 <= it <= 2
const numbers: List<Text> = ["0.005", "9", "10"]
const channels: List<Int> = [1, 9, 10]
const fades: List<Text> = ["0", "0.25", "30"]

type Verb = add | change | delete
data Step { verb: Verb, cue: Index, fade: Index?, levels: [cues.Percent?; 3], undos_after: Index }
data Look { fade: Index = 0, levels: [cues.Percent; 3] = [0; 3] }

fn Step.arguments(self) -> Text {
  var line = "show {@verb.name} {numbers[@cue]}"
  if @verb is :delete { return line }
  if @fade is some(fade) { line.add(" --fade {fades[fade]}") }
  for i, given in reverse @levels {
    if given is some(level) { line.add(" {channels[i]}={level}") }
  }

  line
}

fn Step.look_after(self, before: Look?) -> Look? {
  if @verb is :delete { return none }
  var look = copy before else Look {}
  look.fade = @fade else look.fade
  for i, given in @levels { look.levels[i] = given else look.levels[i] }
  look
}

fn listing_of(model: [Look?]) -> Text {
  var listing = ""
  for cue, entry in model {
    look = entry else continue
    var lit = ""
    for i, level in look.levels {
      if level > 0 { lit.add(" {channels[i]}={level}") }
    }

    if lit.is_empty() { lit = " blackout" }
    listing.add("cue {numbers[cue]}  fade {fades[look.fade]}s {lit}\n")
  }

  listing
}

test "the commands agree with a plain model" (steps: List<Step>) with scenarios {
  with_tool(() => {
    expect run_command("show init").exit_code == 0
    var model: List<Look?> = [none, none, none], generation = 1
    var earlier = copy model
    for step in steps.first_items(12) {
      number = numbers[step.cue]
      answer = run_command(step.arguments())
      if step.verb is :change and step.fade is none and step.levels.all(level => level is none) {
        expect answer == stopped(2, "{empty_change} (see --help)")
      } else if step.verb is :add and model[step.cue] is not none {
        expect answer == stopped(1, "there's already a cue {number}")
      } else if step.verb is not :add and model[step.cue] is none {
        expect answer == stopped(1, "there's no cue {number}")
      } else {
        earlier = copy model
        model[step.cue] = step.look_after(model[step.cue])
        generation += 1
        done = match step.verb {
          :add => "added"
          :change => "changed"
          :delete => "deleted"
        }

        expect answer == printed("{done} cue {number} (generation {generation})\n")
      }

      expect run_command("show list") == printed(listing_of(model))
      for _ in 0..step.undos_after {
        if generation == 1 {
          expect run_command("show undo") == stopped(1, "there's nothing to undo")
        } else {
          swap(edit model, edit earlier)
          count = ["0 cues", "1 cue", "2 cues", "3 cues"][model.count(look => look is not none)]
          restored = "restored generation {generation - 1} with {count}"
          generation += 1
          expect run_command("show undo") == printed("{restored} (generation {generation})\n")
        }

        expect run_command("show list") == printed(listing_of(model))
      }
    }
  })
}
