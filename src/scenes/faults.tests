// Kills, power cuts and disk errors in the middle of a command.
import server/scenarios {
  check_all_or_nothing, power_loss, run_command, set_disk_fault, write_file,
}
import ../commit { syncs_when_cut_short, usual_syncs }
import ../layout { newer_data, newer_header, newer_table }
import ../main {
  both_cues, damage, fail_from, first_cue, printed, show_bytes, with_show, with_tool,
}
import ../pages { page_size }

fn wide_look(level: Int) -> Text { List.filled_by(2000, i => "{i + 1}={level}").join(" ") }

test "whatever fails, init makes a whole file or none" with scenarios {
  with_tool(() => check_all_or_nothing("show init", reads: ["show list"]))
}

test "whatever fails, an edit is complete or absent, and stays once it's confirmed" with scenarios {
  set_time_limit(120s)
  command = each(
    "add 1.5 7=70",
    "change 1 --fade 9 2=20",
    "delete 1",
    "change 1-2 3=30",
    "delete 1-2",
    "move 1-2 2",
    "copy 1-2 1.5",
  )
  with_show(() => check_all_or_nothing("show {command}", reads: ["show list"]))
}

test "whatever fails, a sheet is complete or absent" with scenarios {
  set_time_limit(120s)
  with_show(() => {
    write_file("act1", "cue 2 fade 1s 5=55\ncopy 1-2 11\ndelete 2\nchange 1-12 7=70\n")
    check_all_or_nothing(each("show apply act1", "show apply --replace act1"), reads: ["show list"])
  })
}

test "whatever fails, an undo is complete or absent" with scenarios {
  set_time_limit(120s)
  with_show(() => {
    for command in ["add 3 {wide_look(10)}", "delete 2-3"] {
      expect run_command("show {command}").exit_code == 0
    }

    check_all_or_nothing("show undo", reads: ["show list"])
  })
}

test "an edit of several pages, into reused space, is complete or absent too" with scenarios {
  set_time_limit(120s)
  with_show(() => {
    for command in [
      "add 3 {wide_look(10)}",
      "change 3 {wide_look(20)}",
      "change 3 {wide_look(30)}",
    ] {
      expect run_command("show {command}").exit_code == 0
    }

    check_all_or_nothing("show change 3 {wide_look(40)}", reads: ["show list"])
  })
}

test "an edit that replaces a damaged generation is complete or absent too" with scenarios {
  with_show(() => {
    damage(each(newer_header, newer_data, newer_table))
    check_all_or_nothing("show add 5", reads: ["show list"])
  })
}

test "an edit to a file that was cut short is complete or absent too" with scenarios {
  set_time_limit(120s)
  with_show(() => {
    write_file("show", show_bytes()[..each(newer_data * page_size, newer_table * page_size + 100)])
    check_all_or_nothing(each("show add 5", "show add 2 2=50"), reads: ["show list"])
  })
}

test "a failed sync is reported, and the file is still usable" with scenarios {
  failing = each(usual_syncs)
  with_show(() => {
    fail_from(failing)
    failed = run_command("show add 3")
    set_disk_fault(:ok)
    expect failed.exit_code == 1 and failed.stdout == ""
    outcome = if failing is not :header { "wasn't saved" } else { "may or may not have been saved" }
    expect failed.stderr.lines().size == 1
    expect failed.stderr.starts_with("cues: the edit {outcome}: ")
    expect run_command("show list") == printed(both_cues)

    expect run_command("show add 4").exit_code == 0
    power_loss()
    expect run_command("show list") == printed("{both_cues}cue 4  fade 0s  blackout\n")
  })
}

test "an edit that wasn't saved doesn't bring back the one that was cut off" with scenarios {
  with_tool(() => {
    for command in ["init", "add 1 1=100"] { expect run_command("show {command}").exit_code == 0 }
    whole = show_bytes()
    write_file("show", whole[..whole.size - 1])
    before = run_command("show list")
    expect before.stdout == "" and before.stderr.contains("falling back to generation 1")

    fail_from(each(:file, :folder, :tombstone, :pages), syncs_when_cut_short)
    failed = run_command("show add 1 1=100")
    set_disk_fault(:ok)
    expect failed.stderr.contains("cues: the edit wasn't saved: ")
    expect run_command("show list") == before
    expect run_command("show add 1 1=100").stdout == "added cue 1 (generation 3)\n"
    expect run_command("show list") == printed("cue 1  fade 0s  1=100\n")
  })
}

test "an edit or an undo that couldn't be saved doesn't use up the undo" with scenarios {
  with_show(() => {
    fail_from(each(usual_syncs))
    expect run_command(each("show add 3", "show undo")).exit_code == 1
    set_disk_fault(:ok)
    expect run_command("show undo") == printed("restored generation 2 with 1 cue (generation 4)\n")
    expect run_command("show list") == printed(first_cue)
  })
}
