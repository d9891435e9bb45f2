// Making a show, and editing it from the command line.
import server/scenarios { read_file, run_command, write_file }
import ../main { both_cues, largest_number, printed, show_bytes, stopped, with_show, with_tool }

test "a new file has no cues" with scenarios {
  with_tool(() => {
    expect run_command("show list") == stopped(1, "show: no such file or folder")
    expect run_command("show init") == printed("created an empty cue stack\n")
    expect run_command("show list") == printed("")
  })
}

test "init never replaces a file" with scenarios {
  with_tool(() => {
    write_file("show", "the script")
    expect run_command("show init") == stopped(1, "show: it already exists")
    expect read_file("show") == "the script"
  })
}

test "a folder is called a folder" with scenarios {
  with_tool(() => {
    expect run_command(". list") == stopped(1, ".: it's a folder")
  })
}

test "cues are added, changed, deleted and listed" with scenarios {
  with_show(() => {
    expect run_command("show list") == printed(both_cues)
    expect run_command("show add 1.50 10=5 9=80 --fade 0.25")
      == printed("added cue 1.5 (generation 4)\n")
    expect run_command("show change 1 1=0") == printed("changed cue 1 (generation 5)\n")
    expect run_command("show delete 2") == printed("deleted cue 2 (generation 6)\n")
    expect run_command("show list")
      == printed("cue 1  fade 3s  blackout\ncue 1.5  fade 0.25s  9=80 10=5\n")
  })
}

test "a refused edit writes nothing" with scenarios {
  with_show(() => {
    before = show_bytes()
    expect run_command("show add 1.0") == stopped(1, "there's already a cue 1")
    expect run_command("show change 3 1=1") == stopped(1, "there's no cue 3")
    expect run_command("show delete 3") == stopped(1, "there's no cue 3")
    for wrong in ["x", "-1", "3.0001", "3 --fade -1", "3 1=101", "3 0=1", "3 1", "3 1=5 1=6"] {
      expect run_command("show add {wrong}").exit_code == 2
    }

    expect show_bytes() == before
    expect run_command("other add 1") == stopped(1, "other: no such file or folder")
    expect read_file("other") is none
  })
}

test "a range is changed or deleted in one generation" with scenarios {
  with_show(() => {
    expect run_command("show add 2.001").exit_code == 0
    expect run_command("show change 1-2 --fade 5 2=0 7=70")
      == printed("changed 2 cues (generation 5)\n")
    expect run_command("show change 2-2 8=80") == printed("changed 1 cue (generation 6)\n")
    outside = "cue 2.001  fade 0s  blackout\n"
    expect run_command("show list")
      == printed("cue 1  fade 5s  1=100 7=70\ncue 2  fade 5s  7=70 8=80\n{outside}")
    expect run_command("show delete 0.5-2") == printed("deleted 2 cues (generation 7)\n")
    expect run_command("show list") == printed(outside)
  })
}

test "an empty or a backward range writes nothing" with scenarios {
  verb = each("change --fade 1", "delete")
  with_show(() => {
    before = show_bytes()
    expect run_command("show {verb} 10-19.0") == stopped(1, "there's no cue from 10 to 19")
    expect run_command("show {verb} 1.5-1.5") == stopped(1, "there's no cue from 1.5 to 1.5")
    expect run_command("show {verb} 2-1").exit_code == 2
    expect show_bytes() == before
  })
}

test "cues are moved and copied with their fades and levels" with scenarios {
  with_show(() => {
    expect run_command("show move 1-2 2") == printed("moved 2 cues (generation 4)\n")
    expect run_command("show copy 2 10") == printed("copied 1 cue (generation 5)\n")
    expect run_command("show move 1.5-5 9") == printed("moved 2 cues (generation 6)\n")
    expect run_command("show copy 10-19 0") == printed("copied 2 cues (generation 7)\n")
    expect run_command("show move 10 10") == printed("moved 1 cue (generation 8)\n")
    expect run_command("show list").stdout.lines() == [
      "cue 0  fade 3s  1=100",
      "cue 0.5  fade 0s  2=50",
      "cue 9.5  fade 3s  1=100",
      "cue 10  fade 3s  1=100",
      "cue 10.5  fade 0s  2=50",
    ]
  })
}

test "a refused move or copy writes nothing" with scenarios {
  with_show(() => {
    expect run_command("show copy 1-2 31").exit_code == 0
    before = show_bytes()
    expect run_command("show copy 1-2 2") == stopped(1, "there's already a cue 2")
    expect run_command("show copy 1 1") == stopped(1, "there's already a cue 1")
    verb = each("move", "copy")
    expect run_command("show {verb} 0-9 30") == stopped(1, "there's already a cue 31")
    expect run_command("show {verb} 31-32 1") == stopped(1, "there's already a cue 1")
    expect run_command("show {verb} 10-19 50") == stopped(1, "there's no cue from 10 to 19")
    expect run_command("show {verb} 10 50") == stopped(1, "there's no cue 10")
    expect run_command("show {verb} 1-2 {largest_number}")
      == stopped(1, "cue 2 would get a number that's too large to hold")
    for wrong in ["1", "2-1 5", "1 -1", "1 5-6", "1 5 6"] {
      expect run_command("show {verb} {wrong}").exit_code == 2
    }

    expect show_bytes() == before

    // Only the cues have to fit, and not the end of the range.
    expect run_command("show {verb} 32-{largest_number} {largest_number}").exit_code == 0
    expect run_command("show list").stdout.ends_with("cue {largest_number}  fade 0s  2=50\n")
  })
}
