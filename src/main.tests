// These tests run the real main on a simulated machine.
import server/scenarios {
  CommandResult, check_all_or_nothing, check_concurrent, power_loss, read_file, read_file_bytes,
  run_command, set_disk_fault, write_file,
}
import sim
import system { Disk }
import tasks
import ./images
import ./sectors { BadSectors }

pub fn with_tool(scene: fn()) { scenarios.run(main, autostart: false, scene) }

pub fn printed(stdout: Str) -> CommandResult { CommandResult { stdout } }

pub fn stopped(exit_code: Int, message: Str) -> CommandResult {
  CommandResult { exit_code, stderr: "cues: {message}\n" }
}

// Cue 1 is in generation 2 (header B), and cue 2 joins it in generation 3 (header A).
fn make_show() {
  for command in ["init", "add 1 --fade 3 1=100", "add 2 2=50"] {
    expect run_command("show {command}").exit_code == 0
  }
}

pub fn with_show(scene: fn()) {
  with_tool(() => {
    make_show()
    scene()
  })
}

pub const first_cue = "cue 1  fade 3s  1=100\n"
pub const both_cues = "cue 1  fade 3s  1=100\ncue 2  fade 0s  2=50\n"

pub const empty_change = "a change needs a fade or a level"

pub fn show_bytes() -> List<u8> { read_file_bytes("show") else panic("the show exists") }

pub fn damage(page: u32) {
  var image = show_bytes()
  images.damage(edit image, page)
  write_file("show", image)
}

pub const largest_number = "9223372036854775.807"

// Only `run_on_bad_disk` meets the bad sectors.
pub fn with_bad_sectors(bad_pages: [Int], errors_pass: Bool = false, scene: fn()) {
  scenarios.run(
    main,
    autostart: false,
    other_programs: _ => with Disk = BadSectors { pages: bad_pages, errors_pass } { main() },
    () => {
      make_show()
      scene()
    },
  )
}

pub fn run_on_bad_disk(arguments: Str) -> CommandResult {
  run_command(arguments, program: "bad disk")
}

// Holds the show's lock for each of these times in turn, and puts a locked copy in its place
// between them.
fn hold_show(times: [Duration]) {
  var held = io.open_to_write("show")
  held.lock()
  for turn, time in times {
    if turn > 0 {
      io.save("copy", held.read_all())
      next = io.open_to_write("copy")
      next.lock()
      io.rename("copy", "show")
      held = next
    }

    _ = tasks.sleep(time)
  }
}

// Runs `scene` just after another program has begun to hold the show.
pub fn with_held_show(times: [Duration], scene: fn()) {
  scenarios.run(
    main,
    autostart: false,
    other_programs: _ => {
      hold_show(times) catch e { panic("{e}") }
      0
    },
    () => {
      make_show()
      _ = scenarios.start_command("", program: "holder")
      scenarios.wait(100ms)
      scene()
    },
  )
}
