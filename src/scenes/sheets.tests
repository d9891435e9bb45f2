// Applying sheets.
import server/scenarios { run_command, write_file }
import ../layout { free_data, newer_data }
import ../main {
  both_cues, damage, first_cue, largest_number, printed, run_on_bad_disk, show_bytes, stopped,
  with_bad_sectors, with_show, with_tool,
}
import ../plan

test "a sheet's lines act in order, in one generation, even if they alter nothing" with scenarios {
  with_show(() => {
    expect run_command("show apply -", input: "add 3\nmove 3 4\ndelete 4")
      == printed("applied 3 edits (generation 4)\n")
    expect run_command("show list") == printed(both_cues)
    write_file("cuts", "# Act two is cut.\ndelete 2-9\n")
    expect run_command("show apply cuts") == printed("applied 1 edit (generation 5)\n")
    expect run_command("show list") == printed(first_cue)
  })
}

test "a comment ends at a lone carriage return" with scenarios {
  with_show(() => {
    expect run_command("show apply --replace -", input: "add 1 # sunrise\radd 2\radd 3\r")
      == printed("applied 3 edits (generation 4)\n")
    expect run_command("show list").stdout.lines().size == 3
  })
}

test "a sheet that's malformed, refused, unreadable or empty writes nothing" with scenarios {
  with_show(() => {
    before = show_bytes()
    refused = "delete 1\n\nchange 9 1=1\nadd 2\n"
    expect run_command("show apply -", input: refused) == stopped(1, "line 3: there's no cue 9")

    // These are found before the show is opened, so they come first even if there's none.
    show = each("show", "missing")
    expect run_command("{show} apply -", input: "{refused}ad 5\nlist\n")
      == stopped(1, "line 5: unknown command ad. Did you mean add?")
    expect run_command("{show} apply -", input: "# add 3\n") == stopped(1, "the sheet has no edits")
    expect run_command("{show} apply act1") == stopped(1, "act1: no such file or folder")
    expect run_command("{show} apply .") == stopped(1, ".: it's a folder")
    expect show_bytes() == before
  })
}

test "an act is loaded, renumbered and replaced" with scenarios {
  with_tool(() => {
    write_file(
      "act1",
      "# Act one\ncue 1  fade 3s  1=100 2=50\nadd 2 --fade 1.5 3=80  # sunrise\n\nadd\t2.5 9=9\r\ncue 2.5 fade 0.25s 4=40\ncue 3  fade 0s  blackout",
    )
    expect run_command("show init").exit_code == 0
    expect run_command("show apply act1") == printed("applied 5 edits (generation 2)\n")
    expect run_command("show move 1-3 2") == printed("moved 4 cues (generation 3)\n")
    expect run_command("show apply -", input: "delete 2\n# Cue 4 is in the way.\nmove 3-3.5 3.5\n")
      == stopped(1, "line 3: there's already a cue 4")
    sheet_text = "copy 1-3.5 11\nchange 12-13 --fade 5 2=0 7=70\ndelete 3.1-4\n"
    expect run_command("show apply -", input: sheet_text)
      == printed("applied 3 edits (generation 4)\n")
    expect run_command("show list") == printed(
      "cue 2  fade 3s  1=100 2=50\ncue 3  fade 1.5s  3=80\ncue 12  fade 5s  1=100 7=70\ncue 13  fade 5s  3=80 7=70\ncue 13.5  fade 0.25s  4=40\n"
    )
    expect run_command("show apply --replace -", input: "cue 12  fade 2s  5=55\nadd 2\n")
      == printed("applied 2 edits (generation 5)\n")
    expect run_command("show list") == printed("cue 2  fade 0s  blackout\ncue 12  fade 2s  5=55\n")
  })
}

test "a sheet's cues are listed in order after a copy, a change and some refusals" with scenarios {
  with_tool(() => {
    write_file("act1", "\u{feff}cue 2.50 fade 0s blackout\ncue 1 fade 2s 10=100 9=50 3=0\n")
    expect run_command("show init") == printed("created an empty cue stack\n")
    expect run_command("show apply act1") == printed("applied 2 edits (generation 2)\n")
    expect run_command("show copy 0.5-3 10") == printed("copied 2 cues (generation 3)\n")
    expect run_command("show change 12-12 --fade 0.25 7=70")
      == printed("changed 1 cue (generation 4)\n")
    expect run_command("show init") == stopped(1, "show: it already exists")
    expect run_command("show move 1-2.5 {largest_number}")
      == stopped(1, "cue 2.5 would get a number that's too large to hold")
    expect run_command("show delete 3-10.499") == stopped(1, "there's no cue from 3 to 10.499")
    expect run_command("show list") == printed(
      "cue 1  fade 2s  9=50 10=100\ncue 2.5  fade 0s  blackout\ncue 10.5  fade 2s  9=50 10=100\ncue 12  fade 0.25s  7=70\n"
    )
  })
}

test "replacing needs edits and a show that opens, and warns of a fallback" with scenarios {
  with_bad_sectors([free_data], () => {
    write_file("act1", both_cues)
    before = show_bytes()
    expect run_command("show apply --replace -") == stopped(1, "the sheet has no edits")
    expect run_command("show apply --replace -", input: "delete 1")
      == stopped(1, "line 1: there's no cue 1")
    expect run_on_bad_disk("show apply --replace act1")
      == stopped(1, "the edit wasn't saved: the disk can't read page 2")
    expect show_bytes() == before
    expect run_command("other apply --replace act1") == stopped(1, "other: no such file or folder")
    write_file("other", plan.first_image("the script").bytes)
    expect run_command("other apply --replace act1").exit_code == 4

    damage(newer_data)
    replaced = run_command("show apply act1 --replace")
    expect replaced.stdout == "applied 2 edits (generation 4)\n"
    expect replaced.stderr.contains("falling back to generation 2")
    expect run_command("show list") == printed(both_cues)
  })
}

test "a sheet that can only be read in part isn't applied" with scenarios {
  page_of_sheet = 40  // The show is too short to have it.
  with_bad_sectors([page_of_sheet], () => {
    write_file("act1", "change 1 1=5\n".repeat(20_000))
    before = show_bytes()
    expect run_on_bad_disk("show apply act1") == stopped(1, "act1: the system reported an error")
    expect show_bytes() == before
  })
}

test "a slow sheet holds up no other command, and acts on what they left" with scenarios {
  with_show(() => {
    slow = scenarios.start_command("show apply -")
    slow.type_text("delete 2-3\n")
    scenarios.wait(30s)
    expect run_command("show add 3") == printed("added cue 3 (generation 4)\n")
    slow.close_input()
    expect slow.wait_for_exit(2s) == 0
    expect slow.stdout() == "applied 1 edit (generation 5)\n" and slow.stderr() == ""
    expect run_command("show list") == printed(first_cue)
  })
}
