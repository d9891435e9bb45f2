// What an undo brings back, and when it's refused.
import server/scenarios { CommandResult, run_command, write_file }
import ../cues { Stack }
import ../images
import ../layout { newer_data, newer_header, newer_table, older_data, older_header, older_table }
import ../main {
  damage, empty_change, first_cue, printed, show_bytes, stopped, with_show, with_tool,
}
import ../plan
import ../recovery

test "a range is undone as a whole, and a second undo takes back the first" with scenarios {
  with_tool(() => {
    last_cue = "cue 2  fade 0s  blackout\n"
    act = "cue 1  fade 3s  1=100 2=50\ncue 1.5  fade 0.25s  12=75\n{last_cue}"
    write_file("act1", act)
    expect run_command("show init") == printed("created an empty cue stack\n")
    before = show_bytes()
    expect run_command("show undo") == stopped(1, "there's nothing to undo")
    expect show_bytes() == before

    expect run_command("show apply act1") == printed("applied 3 edits (generation 2)\n")
    expect run_command("show delete 1-1.9") == printed("deleted 2 cues (generation 3)\n")
    expect run_command("show undo") == printed("restored generation 2 with 3 cues (generation 4)\n")
    expect run_command("show list") == printed(act)
    expect run_command("show undo") == printed("restored generation 3 with 1 cue (generation 5)\n")
    expect run_command("show list") == printed(last_cue)
  })
}

test "undoing the first edit leaves an empty stack, even if it altered nothing" with scenarios {
  with_tool(() => {
    expect run_command("show init").exit_code == 0
    expect run_command("show apply -", input: each("add 1\nadd 2", "add 1\ndelete 1")).exit_code
      == 0
    expect run_command("show undo") == printed("restored generation 1 with 0 cues (generation 3)\n")
    expect run_command("show list") == printed("")
  })
}

test "a refused command doesn't use up the undo" with scenarios {
  with_show(() => {
    expect run_command("show delete 10-19").exit_code == 1
    expect run_command("show undo 1").exit_code == 2
    expect run_command("show apply -", input: "add 3\nundo")
      == stopped(1, "line 2: expected add, change, delete, move, copy or cue")
    expect run_command("show undo") == printed("restored generation 2 with 1 cue (generation 4)\n")
    expect run_command("show list") == printed(first_cue)
  })
}

test "a half-typed change is refused, and doesn't use up the undo" with scenarios {
  with_tool(() => {
    write_file("act1", "add 1 # sunrise\radd 2 --fade 3 1=100\radd 3\r")
    write_file("mixed", "add 4\r\n# note\r\radd 5\nchange 1-2  # later\n")
    expect run_command("show init") == printed("created an empty cue stack\n")
    expect run_command("show apply --replace act1") == printed("applied 3 edits (generation 2)\n")
    expect run_command("show delete 3") == printed("deleted cue 3 (generation 3)\n")

    before = show_bytes()
    for command in ["show change 2", "show change 9", "show change 1-2 --", "missing change 2"] {
      expect run_command(command) == stopped(2, "{empty_change} (see --help)")
    }

    expect run_command("show apply mixed") == stopped(1, "line 5: {empty_change}")
    expect show_bytes() == before

    expect run_command("show undo") == printed("restored generation 2 with 3 cues (generation 4)\n")
    expect run_command("show change 2 1=100") == printed("changed cue 2 (generation 5)\n")
    expect run_command("show list")
      == printed("cue 1  fade 0s  blackout\ncue 2  fade 3s  1=100\ncue 3  fade 0s  blackout\n")
  })
}

test "an undo never brings back a damaged generation, whether older or newer" with scenarios {
  (page, cause) = each(
    (newer_header, "header A is half-written or damaged"),
    (older_header, "header B is half-written or damaged"),
    (older_data, "generation 2 (header B) is damaged at page 4"),
    (older_table, "generation 2 (header B) is damaged at page 5"),
    (newer_data, "generation 3 (header A) is damaged at page 6"),
    (newer_table, "generation 3 (header A) is damaged at page 7"),
  )
  with_show(() => {
    damage(page)
    before = show_bytes()
    warning = run_command("show list").stderr
    expect run_command("show undo")
      == CommandResult { exit_code: 1, stderr: "{warning}cues: can't undo: {cause}\n" }
    expect show_bytes() == before
  })
}

test "an undo needs both generations to hold a cue stack" with scenarios {
  (script, empty) = (copy "the script".bytes, Stack.new().encode())
  (older, newer, answer) = each(
    (script, empty, stopped(1, "can't undo: generation 1 doesn't hold a cue stack")),
    (
      empty,
      script,
      stopped(4, "refusing to open show: its pages verify, but don't hold a cue stack"),
    ),
  )
  var image = plan.first_image(older)
  images.commit(edit image, plan.next_generation(image, recovery.recover(image), newer))
  with_tool(() => {
    write_file("show", image.bytes)
    expect run_command("show undo") == answer
    expect show_bytes() == image.bytes
  })
}

test "an edit that followed a fallback is undone to the cues that it found" with scenarios {
  with_show(() => {
    damage(newer_data)
    expect run_command("show add 5").stdout == "added cue 5 (generation 4)\n"
    expect run_command("show undo") == printed("restored generation 2 with 1 cue (generation 5)\n")
    expect run_command("show list") == printed(first_cue)
  })
}

test "generation 1 can be undone if an edit made it" with scenarios {
  with_tool(() => {
    expect run_command("show init").exit_code == 0
    damage(newer_header)
    expect run_command("show apply -", input: each("add 1\nadd 2", "add 1\ndelete 1")).stdout
      == "applied 2 edits (generation 1)\n"
    expect run_command("show undo") == printed("restored generation 0 with 0 cues (generation 2)\n")
    expect run_command("show list") == printed("")
  })
}
