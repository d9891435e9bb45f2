// Sharing a show with other commands and programs.
import io
import sim
import system { Disk }
import server/scenarios {
  CommandResult, check_concurrent, read_file_bytes, run_command, set_disk_fault, write_file,
}
import ../main {
  both_cues, fail_from, printed, show_bytes, stopped, with_held_show, with_show, with_tool,
}

table Concurrent | arguments: Str {
  add            | "show add 3 3=30"
  change         | "show change 1 4=40"
  delete         | "show delete 1"
  move           | "show move 1-2 2"
  apply          | "show apply act1"
  undo           | "show undo"
  list           | "show list"
  verify         | "show verify"
}

test "two commands at once act as if one ran after the other" (
  first: Concurrent,
  second: Concurrent,
) with scenarios {
  with_show(() => {
    write_file("act1", "copy 1-3 11\ndelete 2\n")
    check_concurrent(first.arguments, second.arguments, reads: ["show list"])
  })
}

// Until its header's sync has ended, an edit may still be taken back.
test "a reader never sees an edit that then fails" with scenarios {
  set_time_limit(120s)
  with_show(() => {
    reader = each("show list", "show verify")
    before = run_command(reader)
    operation = each(1..=40)
    fail_from(:header)
    (failed, seen) = sim.pause_at_file_operation(
      operation,
      500ms,
      () => run_command("show add 3"),
      _ => run_command(reader),
    )

    set_disk_fault(:ok)
    expect failed.exit_code == 1 and run_command(reader) == before
    if seen is some(result) { expect result == before }
    if operation == 40 { expect seen is none }  // So no operation was left out.
  })
}

// Until the edit has the show open, or once it's saved, they act as if one came after the other.
test "whenever the show is removed or replaced, an edit says just what happened" with scenarios {
  set_time_limit(120s)
  is_replaced = each(false, true)
  with_show(() => {
    backup = show_bytes()
    var answers = List<CommandResult>()
    for operation in 1..=60 {
      write_file("show", backup)
      (answer, met) = sim.pause_at_file_operation(
        operation,
        500ms,
        () => run_command("show add 3"),
        _ => scenarios.main_host().run_function(() => {
          {
            if is_replaced { io.save("show", backup) } else { io.remove("show") }
          } catch e {
            panic("{e}")
          }

          true
        }),
      )

      if met is none { break }
      expect operation < 60  // So no operation was left out.
      if answer.exit_code != 0 {
        expect read_file_bytes("show") == if is_replaced { some(backup) } else { none }
      }

      answers.push(answer)
    }

    answers.dedup()
    added = printed("added cue 3 (generation 4)\n")
    reason = "show: it was removed or replaced during the edit"
    expect answers == [
      if is_replaced { added } else { stopped(1, "show: no such file or folder") },
      stopped(1, "the edit wasn't saved: {reason}"),
      stopped(1, "the edit may or may not have been saved: {reason}"),
      added,
    ]
  })
}

fn wait_notice(name: Str) -> Text {
  "cues: still waiting for another program to finish with {name}\n"
}

// Checks that the command says nothing for 10 seconds, then the notice, and then nothing more.
fn expect_to_wait(command: Str, name: Str, time: Duration) -> scenarios.HostProcess {
  waiting = scenarios.start_command("{name} {command}")
  scenarios.wait(min(time - 500ms, 9900ms))
  expect waiting.stderr() == ""
  if time > 10s {
    scenarios.wait(300ms)
    expect waiting.stderr() == wait_notice(name)
    scenarios.wait(time - 11s)
    expect waiting.stderr() == wait_notice(name)
  }

  expect waiting.exit_code() is none
  waiting
}

test "a long wait for the lock is told of in the operator's words" with scenarios {
  with_held_show([12s], () => {
    expect run_command("show list")
      == CommandResult { stdout: both_cues, stderr: wait_notice("show") }
  })
}

test "any command says once that it has waited 10 seconds, however often the show is replaced"
    with scenarios {
  set_time_limit(120s)
  command = each("list", "verify", "add 3", "change 1 1=5", "delete 1")
  name = each("show", "././show")
  times = each<List<Duration>>([9s], [4s, 4s], [35s], [6s, 6s], [12s, 12s])
  total = Duration.from_ms(times.sum(time => time.ms()))
  with_held_show(times, () => {
    waiting = expect_to_wait(command, name, total)
    expect waiting.wait_for_exit(2s) == 0
    expect waiting.stderr() == if total > 10s { wait_notice(name) } else { "" }
  })
}

test "init says the same while it waits for another save of that name" with scenarios {
  with_tool(() => scenarios.main_host().run_function(() => {
    folder = io.Folder.open_to_edit(".")
    :ok(draft) =
      Disk.draft_in_turn(folder.handle, "show", :nothing, none) else panic("nobody else is saving")
    waiting = expect_to_wait("init", "show", 35s)
    expect Disk.unlink(draft) is :done and Disk.close(draft) is :done
    expect waiting.wait_for_exit(2s) == 0
    expect waiting.stderr() == wait_notice("show")
    expect waiting.stdout() == "created an empty cue stack\n"
  }))
}
