// These tests run the real main on a simulated machine.
import server/scenarios {
  CommandResult, check_all_or_nothing, check_concurrent, power_loss, read_file, read_file_bytes,
  run_command, set_disk_fault, write_file,
}
import sim
import system { Disk }
import tasks
import ./images
import ./plan
import ./sectors { BadSectors }

pub fn with_tool(scene: fn()) { scenarios.run(main, autostart: false, scene) }

pub fn printed(stdout: Str) -> CommandResult { CommandResult { stdout } }

pub fn stopped(exit_code: Int, message: Str) -> CommandResult {
  CommandResult { exit_code, stderr: "cues: {message}\n" }
}

// Cue 1 is in generation 2 (header B), and cue 2 joins it in generation 3 (header A).
fn make_show() {
  for command in ["init", "add 1 --fade 3 1=100", "add 2 2=50"] {
    expect run_command("show {command}").exit_code == 0
  }
}

pub fn with_show(scene: fn()) {
  with_tool(() => {
    make_show()
    scene()
  })
}

pub const first_cue = "cue 1  fade 3s  1=100\n"
pub const both_cues = "cue 1  fade 3s  1=100\ncue 2  fade 0s  2=50\n"

pub const empty_change = "a change needs a fade or a level"

pub fn show_bytes() -> List<u8> { read_file_bytes("show") else panic("the show exists") }

pub fn damage(page: u32) {
  var image = show_bytes()
  images.damage(edit image, page)
  write_file("show", image)
}

test "whatever fails, init makes a whole file or none" with scenarios {
  with_tool(() => check_all_or_nothing("show init", reads: ["show list"]))
}

test "a half-written header is ignored, with a warning" with scenarios {
  with_tool(() => {
    _ = run_command("show init")
    damage(0)
    expect run_command("show list") == stopped(
      0,
      "warning: header A is half-written or damaged; falling back to generation 0, so the latest edit may be missing",
    )
  })
}

test "a file of another kind is refused" with scenarios {
  with_tool(() => {
    write_file("show", "the script\n".repeat(each(0, 1, 2000)))
    expect run_command("show list") == stopped(
      4,
      "refusing to open show: it isn't a cue file, or both of its headers are damaged",
    )

    write_file("show", plan.first_image("the script").bytes)
    expect run_command("show list")
      == stopped(4, "refusing to open show: its pages verify, but don't hold a cue stack")
  })
}

pub const largest_number = "9223372036854775.807"

test "whatever fails, an edit is complete or absent, and stays once it's confirmed" with scenarios {
  set_time_limit(120s)
  command = each(
    "add 1.5 7=70",
    "change 1 --fade 9 2=20",
    "delete 1",
    "change 1-2 3=30",
    "delete 1-2",
    "move 1-2 2",
    "copy 1-2 1.5",
  )
  with_show(() => check_all_or_nothing("show {command}", reads: ["show list"]))
}

test "whatever fails, a sheet is complete or absent" with scenarios {
  set_time_limit(120s)
  with_show(() => {
    write_file("act1", "cue 2 fade 1s 5=55\ncopy 1-2 11\ndelete 2\nchange 1-12 7=70\n")
    check_all_or_nothing(each("show apply act1", "show apply --replace act1"), reads: ["show list"])
  })
}

test "a damaged newest generation falls back, and the next edit replaces it" with scenarios {
  with_show(() => {
    damage(6)
    warning = "cues: warning: generation 3 (header A) is damaged at page 6; falling back to generation 2, so the latest edit is missing\n"
    expect run_command("show list") == CommandResult { stdout: first_cue, stderr: warning }
    expect run_command("show add 2 2=50")
      == CommandResult { stdout: "added cue 2 (generation 4)\n", stderr: warning }
    expect run_command("show list") == printed(both_cues)
  })
}

test "if neither generation passes, the file is refused and left alone" with scenarios {
  with_show(() => {
    damage(5)
    damage(6)
    before = show_bytes()
    expect run_command(each("show list", "show verify", "show add 3", "show undo")) == stopped(
      4,
      "refusing to open show: neither generation passes: generation 3 (header A) is damaged at page 6, and generation 2 (header B) is damaged at page 5",
    )
    expect show_bytes() == before
  })
}

test "verify reports on both generations, even when list has nothing to warn of" with scenarios {
  with_show(() => {
    current = "current: generation 3 (header A) passes, with 2 cues\n"
    expect run_command("show verify")
      == printed("{current}other:   generation 2 (header B) passes\n")

    damage(4)
    expect run_command("show list") == printed(both_cues)
    expect run_command("show verify") == CommandResult {
      exit_code: 3,
      stdout: "{current}other:   generation 2 (header B) is damaged at page 4\n",
    }
  })
}

test "a changed byte never shows wrong cues, and verify finds it" (position: u16, mask: u8)
    with scenarios {
  with_show(() => {
    var image = show_bytes()
    at = Int(position) * 7 % image.size
    image[at] ^= max(mask, 1)
    write_file("show", image)

    // Generation 3 has header 0 and pages 6 and 7. Pages 2 and 3 are free.
    page = at / 4096
    listing = run_command("show list")
    expect listing.exit_code == 0
    expect listing.stdout == if page is 0 | 6 | 7 { first_cue } else { both_cues }
    expect listing.stderr.contains("falling back") == (page is 0 | 1 | 6 | 7)
    expect run_command("show verify").exit_code == if page is 2 | 3 { 0 } else { 3 }
  })
}

// Only `run_on_bad_disk` meets the bad sectors.
pub fn with_bad_sectors(bad_pages: [Int], errors_pass: Bool = false, scene: fn()) {
  scenarios.run(
    main,
    autostart: false,
    other_programs: _ => with Disk = BadSectors { pages: bad_pages, errors_pass } { main() },
    () => {
      make_show()
      scene()
    },
  )
}

pub fn run_on_bad_disk(arguments: Str) -> CommandResult {
  run_command(arguments, program: "bad disk")
}

fn read_warning(named: Str) -> Text {
  "cues: warning: the disk can't read {named}; copy the show to a sound disk\n"
}

test "a bad sector that nothing uses only brings a warning" with scenarios {
  with_bad_sectors([2], () => {
    stderr = read_warning("page 2")
    expect run_on_bad_disk("show list") == CommandResult { stdout: both_cues, stderr }
    expect run_on_bad_disk("show verify") == CommandResult {
      stdout: "current: generation 3 (header A) passes, with 2 cues\nother:   generation 2 (header B) passes\n",
      stderr,
    }
  })
}

test "a bad sector in one generation leaves the other" with scenarios {
  (page, stdout, falls_back) = each(
    (4, both_cues, false),
    (1, both_cues, true),
    (0, first_cue, true),
    (6, first_cue, true),
    (7, first_cue, true),
  )
  with_bad_sectors([page], () => {
    listing = run_on_bad_disk("show list")
    expect listing.exit_code == 0 and listing.stdout == stdout
    expect listing.stderr.starts_with(read_warning("page {page}"))
    expect listing.stderr.contains("falling back") == falls_back
    expect run_on_bad_disk("show verify").exit_code == 3
  })
}

test "bad sectors in both generations are named, and then the file is refused" with scenarios {
  with_bad_sectors([6, 4], () => {
    expect run_on_bad_disk(each("show list", "show verify")) == CommandResult {
      exit_code: 4,
      stderr: read_warning("pages 4, 6")
        + "cues: refusing to open show: neither generation passes: generation 3 (header A) is damaged at page 6, and generation 2 (header B) is damaged at page 4\n",
    }
  })
}

test "an edit stops at a bad sector, even one that nothing uses" with scenarios {
  with_bad_sectors([2], () => {
    before = show_bytes()
    expect run_on_bad_disk(each("show add 3", "show change 1 1=5", "show delete 1", "show undo"))
      == stopped(1, "the edit wasn't saved: the disk can't read page 2")
    expect show_bytes() == before
  })
}

// The show has 8 pages, so this tries every set of them.
test "whichever pages can't be read, they're named, readers take them for damage and edits stop"
    with scenarios {
  set_time_limit(120s)
  chosen = each(1..256)
  bad_pages = List.filled_by(8, page => page).filter(page => ((chosen >> page) & 1) == 1)
  noun = if bad_pages.size == 1 { "page" } else { "pages" }
  named = "{noun} {bad_pages.map(page => "{page}").join(", ")}"
  with_bad_sectors(bad_pages, errors_pass: each(false, true), () => {
    before = show_bytes()
    expect run_on_bad_disk("show add 3")
      == stopped(1, "the edit wasn't saved: the disk can't read {named}")
    readers = ["show list", "show verify"]
    answers = readers.map(reader => run_on_bad_disk(reader))
    expect show_bytes() == before

    for page in bad_pages { damage(u32(page)) }
    for index, reader in readers {
      if_damaged = run_command(reader)
      expect answers[index]
        == CommandResult { ..if_damaged, stderr: read_warning(named) + if_damaged.stderr }
    }
  })
}

test "a long run of bad sectors is named in full, up to a last page that's cut short"
    with scenarios {
  bad_pages = List.filled_by(400, index => 8 + index)
  named = "pages {bad_pages.map(page => "{page}").join(", ")}"
  with_bad_sectors(bad_pages, () => {
    write_file("show", concat([show_bytes(), List.filled(399 * 4096 + 100, u8(0))]))
    expect run_on_bad_disk("show list")
      == CommandResult { stdout: both_cues, stderr: read_warning(named) }
    expect run_on_bad_disk("show add 3")
      == stopped(1, "the edit wasn't saved: the disk can't read {named}")
  })
}

table Concurrent | arguments: Str {
  add            | "show add 3 3=30"
  change         | "show change 1 4=40"
  delete         | "show delete 1"
  move           | "show move 1-2 2"
  apply          | "show apply act1"
  undo           | "show undo"
  list           | "show list"
  verify         | "show verify"
}

test "two commands at once act as if one ran after the other" (
  first: Concurrent,
  second: Concurrent,
) with scenarios {
  with_show(() => {
    write_file("act1", "copy 1-3 11\ndelete 2\n")
    check_concurrent(first.arguments, second.arguments, reads: ["show list"])
  })
}

fn wide_look(level: Int) -> Text { List.filled_by(2000, i => "{i + 1}={level}").join(" ") }

test "an edit of several pages, into reused space, is complete or absent too" with scenarios {
  set_time_limit(120s)
  with_show(() => {
    for command in [
      "add 3 {wide_look(10)}",
      "change 3 {wide_look(20)}",
      "change 3 {wide_look(30)}",
    ] {
      expect run_command("show {command}").exit_code == 0
    }

    check_all_or_nothing("show change 3 {wide_look(40)}", reads: ["show list"])
  })
}

test "whatever fails, an undo is complete or absent" with scenarios {
  set_time_limit(120s)
  with_show(() => {
    for command in ["add 3 {wide_look(10)}", "delete 2-3"] {
      expect run_command("show {command}").exit_code == 0
    }

    check_all_or_nothing("show undo", reads: ["show list"])
  })
}

test "an edit that replaces a damaged generation is complete or absent too" with scenarios {
  with_show(() => {
    damage(each(0, 6, 7))
    check_all_or_nothing("show add 5", reads: ["show list"])
  })
}

test "an edit to a file that was cut short is complete or absent too" with scenarios {
  set_time_limit(120s)
  with_show(() => {
    write_file("show", show_bytes()[..each(6 * 4096, 7 * 4096 + 100)])
    check_all_or_nothing(each("show add 5", "show add 2 2=50"), reads: ["show list"])
  })
}

test "an edit that wasn't saved doesn't bring back the one that was cut off" with scenarios {
  with_tool(() => {
    for command in ["init", "add 1 1=100"] { expect run_command("show {command}").exit_code == 0 }
    write_file("show", show_bytes()[..6 * 4096 - 1])
    before = run_command("show list")
    expect before.stdout == "" and before.stderr.contains("falling back to generation 1")

    set_disk_fault(:error_after(each(0..4)))
    failed = run_command("show add 1 1=100")
    set_disk_fault(:ok)
    expect failed.stderr.contains("cues: the edit wasn't saved: ")
    expect run_command("show list") == before
    expect run_command("show add 1 1=100").stdout == "added cue 1 (generation 3)\n"
    expect run_command("show list") == printed("cue 1  fade 0s  1=100\n")
  })
}

// An edit syncs the file and its folder, then its pages, and then its header.
test "a failed sync is reported, and the file is still usable" with scenarios {
  good_syncs = each(0..4)
  with_show(() => {
    set_disk_fault(:error_after(good_syncs))
    failed = run_command("show add 3")
    set_disk_fault(:ok)
    expect failed.exit_code == 1 and failed.stdout == ""
    outcome = if good_syncs < 3 { "wasn't saved" } else { "may or may not have been saved" }
    expect failed.stderr.lines().size == 1
    expect failed.stderr.starts_with("cues: the edit {outcome}: ")
    expect run_command("show list") == printed(both_cues)

    expect run_command("show add 4").exit_code == 0
    power_loss()
    expect run_command("show list") == printed("{both_cues}cue 4  fade 0s  blackout\n")
  })
}

test "an edit or an undo that couldn't be saved doesn't use up the undo" with scenarios {
  with_show(() => {
    set_disk_fault(:error_after(each(0..4)))
    expect run_command(each("show add 3", "show undo")).exit_code == 1
    set_disk_fault(:ok)
    expect run_command("show undo") == printed("restored generation 2 with 1 cue (generation 4)\n")
    expect run_command("show list") == printed(first_cue)
  })
}

// Until its header's sync has ended, an edit may still be taken back.
test "a reader never sees an edit that then fails" with scenarios {
  set_time_limit(120s)
  with_show(() => {
    reader = each("show list", "show verify")
    before = run_command(reader)
    operation = each(1..=40)
    set_disk_fault(:error_after(3))
    (failed, seen) = sim.pause_at_file_operation(
      operation,
      500ms,
      () => run_command("show add 3"),
      _ => run_command(reader),
    )

    set_disk_fault(:ok)
    expect failed.exit_code == 1 and run_command(reader) == before
    if seen is some(result) { expect result == before }
    if operation == 40 { expect seen is none }  // So no operation was left out.
  })
}

// Until the edit has the show open, or once it's saved, they act as if one came after the other.
test "whenever the show is removed or replaced, an edit says just what happened" with scenarios {
  set_time_limit(120s)
  is_replaced = each(false, true)
  with_show(() => {
    backup = show_bytes()
    var answers = List<CommandResult>()
    for operation in 1..=60 {
      write_file("show", backup)
      (answer, met) = sim.pause_at_file_operation(
        operation,
        500ms,
        () => run_command("show add 3"),
        _ => scenarios.main_host().run_function(() => {
          {
            if is_replaced { io.save("show", backup) } else { io.remove("show") }
          } catch e {
            panic("{e}")
          }

          true
        }),
      )

      if met is none { break }
      expect operation < 60  // So no operation was left out.
      if answer.exit_code != 0 {
        expect read_file_bytes("show") == if is_replaced { some(backup) } else { none }
      }

      answers.push(answer)
    }

    answers.dedup()
    added = printed("added cue 3 (generation 4)\n")
    reason = "show: it was removed or replaced during the edit"
    expect answers == [
      if is_replaced { added } else { stopped(1, "show: no such file or folder") },
      stopped(1, "the edit wasn't saved: {reason}"),
      stopped(1, "the edit may or may not have been saved: {reason}"),
      added,
    ]
  })
}

// Holds the show's lock for each of these times in turn, and puts a locked copy in its place
// between them.
fn hold_show(times: [Duration]) {
  var held = io.open_to_write("show")
  held.lock()
  for turn, time in times {
    if turn > 0 {
      io.save("copy", held.read_all())
      next = io.open_to_write("copy")
      next.lock()
      io.rename("copy", "show")
      held = next
    }

    _ = tasks.sleep(time)
  }
}

// Runs `scene` just after another program has begun to hold the show.
fn with_held_show(times: [Duration], scene: fn()) {
  scenarios.run(
    main,
    autostart: false,
    other_programs: _ => {
      hold_show(times) catch e { panic("{e}") }
      0
    },
    () => {
      make_show()
      _ = scenarios.start_command("", program: "holder")
      scenarios.wait(100ms)
      scene()
    },
  )
}

fn wait_notice(name: Str) -> Text {
  "cues: still waiting for another program to finish with {name}\n"
}

test "a long wait for the lock is told of in the operator's words" with scenarios {
  with_held_show([12s], () => {
    expect run_command("show list")
      == CommandResult { stdout: both_cues, stderr: wait_notice("show") }
  })
}

// Checks that the command says nothing for 10 seconds, then the notice, and then nothing more.
fn expect_to_wait(command: Str, name: Str, time: Duration) -> scenarios.HostProcess {
  waiting = scenarios.start_command("{name} {command}")
  scenarios.wait(min(time - 500ms, 9900ms))
  expect waiting.stderr() == ""
  if time > 10s {
    scenarios.wait(300ms)
    expect waiting.stderr() == wait_notice(name)
    scenarios.wait(time - 11s)
    expect waiting.stderr() == wait_notice(name)
  }

  expect waiting.exit_code() is none
  waiting
}

test "any command says once that it has waited 10 seconds, however often the show is replaced"
    with scenarios {
  set_time_limit(120s)
  command = each("list", "verify", "add 3", "change 1 1=5", "delete 1")
  name = each("show", "././show")
  times = each<List<Duration>>([9s], [4s, 4s], [35s], [6s, 6s], [12s, 12s])
  total = Duration.from_ms(times.sum(time => time.ms()))
  with_held_show(times, () => {
    waiting = expect_to_wait(command, name, total)
    expect waiting.wait_for_exit(2s) == 0
    expect waiting.stderr() == if total > 10s { wait_notice(name) } else { "" }
  })
}

test "init says the same while it waits for another save of that name" with scenarios {
  with_tool(() => scenarios.main_host().run_function(() => {
    folder = io.Folder.open_to_edit(".")
    :ok(draft) =
      Disk.draft_in_turn(folder.handle, "show", :nothing, none) else panic("nobody else is saving")
    waiting = expect_to_wait("init", "show", 35s)
    expect Disk.unlink(draft) is :done and Disk.close(draft) is :done
    expect waiting.wait_for_exit(2s) == 0
    expect waiting.stderr() == wait_notice("show")
    expect waiting.stdout() == "created an empty cue stack\n"
  }))
}

// There are few cues and channels, so that steps often name the same ones. As text, 10 would sort
// before 9.
type Index = Int where 0 <= it <= 2
const numbers: List<Text> = ["0.005", "9", "10"]
const channels: List<Int> = [1, 9, 10]
const fades: List<Text> = ["0", "0.25", "30"]

type Verb = add | change | delete
data Step { verb: Verb, cue: Index, fade: Index?, levels: [cues.Percent?; 3], undos_after: Index }
data Look { fade: Index = 0, levels: [cues.Percent; 3] = [0; 3] }

fn Step.arguments(self) -> Text {
  var line = "show {@verb.name} {numbers[@cue]}"
  if @verb is :delete { return line }
  if @fade is some(fade) { line.add(" --fade {fades[fade]}") }
  for i, given in reverse @levels {
    if given is some(level) { line.add(" {channels[i]}={level}") }
  }

  line
}

fn Step.look_after(self, before: Look?) -> Look? {
  if @verb is :delete { return none }
  var look = copy before else Look {}
  look.fade = @fade else look.fade
  for i, given in @levels { look.levels[i] = given else look.levels[i] }
  look
}

fn listing_of(model: [Look?]) -> Text {
  var listing = ""
  for cue, entry in model {
    look = entry else continue
    var lit = ""
    for i, level in look.levels {
      if level > 0 { lit.add(" {channels[i]}={level}") }
    }

    if lit.is_empty() { lit = " blackout" }
    listing.add("cue {numbers[cue]}  fade {fades[look.fade]}s {lit}\n")
  }

  listing
}

test "the commands agree with a plain model" (steps: List<Step>) with scenarios {
  with_tool(() => {
    expect run_command("show init").exit_code == 0
    var model: List<Look?> = [none, none, none], generation = 1
    var earlier = copy model
    for step in steps.first_items(12) {
      number = numbers[step.cue]
      answer = run_command(step.arguments())
      if step.verb is :change and step.fade is none and step.levels.all(level => level is none) {
        expect answer == stopped(2, "{empty_change} (see --help)")
      } else if step.verb is :add and model[step.cue] is not none {
        expect answer == stopped(1, "there's already a cue {number}")
      } else if step.verb is not :add and model[step.cue] is none {
        expect answer == stopped(1, "there's no cue {number}")
      } else {
        earlier = copy model
        model[step.cue] = step.look_after(model[step.cue])
        generation += 1
        done = match step.verb {
          :add => "added"
          :change => "changed"
          :delete => "deleted"
        }

        expect answer == printed("{done} cue {number} (generation {generation})\n")
      }

      expect run_command("show list") == printed(listing_of(model))
      for _ in 0..step.undos_after {
        if generation == 1 {
          expect run_command("show undo") == stopped(1, "there's nothing to undo")
        } else {
          swap(edit model, edit earlier)
          count = ["0 cues", "1 cue", "2 cues", "3 cues"][model.count(look => look is not none)]
          restored = "restored generation {generation - 1} with {count}"
          generation += 1
          expect run_command("show undo") == printed("{restored} (generation {generation})\n")
        }

        expect run_command("show list") == printed(listing_of(model))
      }
    }
  })
}
