// Helpers for the tests in scenes/, which run the real main on a simulated machine.
import system { Disk }
import tasks
import server/scenarios { CommandResult, read_file_bytes, run_command, set_disk_fault, write_file }
import ./commit { Sync, syncs_before, usual_syncs }
import ./images
import ./sectors { BadSectors }

pub const first_cue = "cue 1  fade 3s  1=100\n"
pub const both_cues = "cue 1  fade 3s  1=100\ncue 2  fade 0s  2=50\n"

pub const empty_change = "a change needs a fade or a level"
pub const largest_number = "9223372036854775.807"

pub fn printed(stdout: Str) -> CommandResult { CommandResult { stdout } }

pub fn stopped(exit_code: Int, message: Str) -> CommandResult {
  CommandResult { exit_code, stderr: "cues: {message}\n" }
}

pub fn with_tool(scene: fn()) { scenarios.run(main, autostart: false, scene) }

// The older generation has `first_cue`, and the newer `both_cues`. layout.tests names their pages.
fn make_show() {
  for command in ["init", "add 1 --fade 3 1=100", "add 2 2=50"] {
    expect run_command("show {command}").exit_code == 0
  }
}

pub fn with_show(scene: fn()) {
  with_tool(() => {
    make_show()
    scene()
  })
}

pub fn show_bytes() -> List<u8> { read_file_bytes("show") else panic("the show exists") }

pub fn damage(page: Int) {
  var image = show_bytes()
  images.damage(edit image, u32(page))
  write_file("show", image)
}

// The next commit's syncs work until this one, and from there on they all fail.
pub fn fail_from(failing: Sync, syncs: [Sync] = usual_syncs) {
  set_disk_fault(:error_after(syncs_before(failing, syncs)))
}

// Only `run_on_bad_disk` meets the bad sectors.
pub fn with_bad_sectors(bad_pages: [Int], errors_pass: Bool = false, scene: fn()) {
  scenarios.run(
    main,
    autostart: false,
    other_programs: _ => with Disk = BadSectors { pages: bad_pages, errors_pass } { main() },
    () => {
      make_show()
      scene()
    },
  )
}

pub fn run_on_bad_disk(arguments: Str) -> CommandResult {
  run_command(arguments, program: "bad disk")
}

// Holds the show's lock for each of these times in turn, and puts a locked copy in its place
// between them.
fn hold_show(times: [Duration]) {
  var held = io.open_to_write("show")
  held.lock()
  for turn, time in times {
    if turn > 0 {
      io.save("copy", held.read_all())
      next = io.open_to_write("copy")
      next.lock()
      io.rename("copy", "show")
      held = next
    }

    _ = tasks.sleep(time)
  }
}

// Runs `scene` just after another program has begun to hold the show.
pub fn with_held_show(times: [Duration], scene: fn()) {
  scenarios.run(
    main,
    autostart: false,
    other_programs: _ => {
      hold_show(times) catch e { panic("{e}") }
      0
    },
    () => {
      make_show()
      _ = scenarios.start_command("", program: "holder")
      scenarios.wait(100ms)
      scene()
    },
  )
}
