// These tests run the real main on a simulated machine.
import server/scenarios {
  CommandResult, check_all_or_nothing, read_file, read_file_bytes, run_command, write_file,
}
import ./images
import ./plan

fn with_tool(scene: fn()) { scenarios.run(main, autostart: false, scene) }

fn printed(stdout: Str) -> CommandResult { CommandResult { stdout } }

fn stopped(exit_code: Int, message: Str) -> CommandResult {
  CommandResult { exit_code, stderr: "cues: {message}\n" }
}

fn show_bytes() -> List<u8> { read_file_bytes("show") else panic("the show exists") }

fn damage(page: u32) {
  var image = show_bytes()
  images.damage(edit image, page)
  write_file("show", image)
}

test "a new file has no cues" with scenarios {
  with_tool(() => {
    expect run_command("show list") == stopped(1, "show: no such file or folder")
    expect run_command("show init") == printed("created an empty cue stack\n")
    expect run_command("show list") == printed("")
  })
}

test "init never replaces a file" with scenarios {
  with_tool(() => {
    write_file("show", "the script")
    expect run_command("show init") == stopped(1, "show: it already exists")
    expect read_file("show") == "the script"
  })
}

test "whatever fails, init makes a whole file or none" with scenarios {
  with_tool(() => check_all_or_nothing("show init", reads: ["show list"]))
}

test "a half-written header is ignored, with a warning" with scenarios {
  with_tool(() => {
    _ = run_command("show init")
    damage(0)
    expect run_command("show list") == stopped(
      0,
      "warning: header A is half-written or damaged; falling back to generation 0, so the latest edit may be missing",
    )
  })
}

test "a file of another kind is refused" with scenarios {
  with_tool(() => {
    write_file("show", "the script\n".repeat(each(0, 1, 2000)))
    expect run_command("show list") == stopped(
      4,
      "refusing to open show: it isn't a cue file, or both of its headers are damaged",
    )

    write_file("show", plan.first_image("the script"))
    expect run_command("show list")
      == stopped(4, "refusing to open show: its pages verify, but don't hold a cue stack")
  })
}
