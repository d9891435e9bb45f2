// Opening a show that's damaged, or a file that isn't a show.
import server/scenarios { CommandResult, run_command, write_file }
import ../layout {
  free_data, free_table, newer_data, newer_header, newer_table, older_data, older_header,
  older_table,
}
import ../main { both_cues, damage, first_cue, printed, show_bytes, stopped, with_show, with_tool }
import ../pages { page_size }
import ../plan

test "a half-written header is ignored, with a warning" with scenarios {
  with_tool(() => {
    _ = run_command("show init")
    damage(newer_header)
    expect run_command("show list") == stopped(
      0,
      "warning: header A is half-written or damaged; falling back to generation 0, so the latest edit may be missing",
    )
  })
}

test "a damaged newest generation falls back, and the next edit replaces it" with scenarios {
  with_show(() => {
    damage(newer_data)
    warning = "cues: warning: generation 3 (header A) is damaged at page 6; falling back to generation 2, so the latest edit is missing\n"
    expect run_command("show list") == CommandResult { stdout: first_cue, stderr: warning }
    expect run_command("show add 2 2=50")
      == CommandResult { stdout: "added cue 2 (generation 4)\n", stderr: warning }
    expect run_command("show list") == printed(both_cues)
  })
}

test "if neither generation passes, the file is refused and left alone" with scenarios {
  with_show(() => {
    damage(older_table)
    damage(newer_data)
    before = show_bytes()
    expect run_command(each("show list", "show verify", "show add 3", "show undo")) == stopped(
      4,
      "refusing to open show: neither generation passes: generation 3 (header A) is damaged at page 6, and generation 2 (header B) is damaged at page 5",
    )
    expect show_bytes() == before
  })
}

test "a file of another kind is refused" with scenarios {
  with_tool(() => {
    write_file("show", "the script\n".repeat(each(0, 1, 2000)))
    expect run_command("show list") == stopped(
      4,
      "refusing to open show: it isn't a cue file, or both of its headers are damaged",
    )

    write_file("show", plan.first_image("the script").bytes)
    expect run_command("show list")
      == stopped(4, "refusing to open show: its pages verify, but don't hold a cue stack")
  })
}

test "verify reports on both generations, even when list has nothing to warn of" with scenarios {
  with_show(() => {
    current = "current: generation 3 (header A) passes, with 2 cues\n"
    expect run_command("show verify")
      == printed("{current}other:   generation 2 (header B) passes\n")

    damage(older_data)
    expect run_command("show list") == printed(both_cues)
    expect run_command("show verify") == CommandResult {
      exit_code: 3,
      stdout: "{current}other:   generation 2 (header B) is damaged at page 4\n",
    }
  })
}

test "a changed byte never shows wrong cues, and verify finds it" (position: u16, mask: u8)
    with scenarios {
  with_show(() => {
    var image = show_bytes()
    at = Int(position) * 7 % image.size
    image[at] ^= max(mask, 1)
    write_file("show", image)

    page = at / page_size
    is_newer_lost = [newer_header, newer_data, newer_table].has(page)
    listing = run_command("show list")
    expect listing.exit_code == 0
    expect listing.stdout == if is_newer_lost { first_cue } else { both_cues }
    expect listing.stderr.contains("falling back") == (is_newer_lost or page == older_header)
    expect run_command("show verify").exit_code
      == if [free_data, free_table].has(page) { 0 } else { 3 }
  })
}
