// cues FILE COMMAND
import cli
import io
import system
import ./command { Command }
import ./commit
import ./cues { Stack }
import ./plan
import ./recovery
import ./request { Outcome, Request }
import ./sheet { Sheet }
import ./store { Snapshot }
import ./undo
import ./waiting { LongWait }
import ./wording

// Keeps a show's lighting cues in a crash-safe file.
data Options { file: cli.File, command: Command<cli.FileOrDash> }

Options is cli.Cli { file as "FILE", command as "COMMAND" }

// The store is the only way to a show, and only `edit_show` changes one.
claim never uses files except [store.create, read_show, read_sheet, edit_show]

// A wrong command line exits with 2.
const exit_failed: u8 = 1
const exit_damaged: u8 = 3
const exit_unusable: u8 = 4

// The pages verify, but they don't hold a cue stack that this program can read.
data NotCues {}

fn say(message: Str) { io.print_error("cues: {message}") }

// `name` is the file's name as the operator gave it.
data WaitNotice { name: Text }

WaitNotice is LongWait {
  fn notice(self) {
    say("still waiting for another program to finish with {@name}")
  }
}

fn stop(exit_code: u8, message: Str) -> u8 {
  io.report(exit_code, "cues: {system.unquoted_line(message)}")
}

// The warning comes first, so it's given even if the file is then refused.
fn read_show(path: Path) -> Snapshot {
  claim never uses files except [store.read_image]
  claim after store.read_image(_) returned image {
    if image.unreadable.is_empty() {
      say never called
    } else {
      say(wording.read_warning(image.unreadable)) called
    }
  } except [LongWait.notice]

  claim if succeeds {
    any store.read_image(from) returned image {
      identical(from, path) and Snapshot.of(image) returned result
    }
  }

  image = store.read_image(path)
  if not image.unreadable.is_empty() { say(wording.read_warning(image.unreadable)) }
  Snapshot.of(image)
}

// Every command gets its cues here, so none can miss the warning.
fn stack_in(snapshot: Snapshot) -> Stack {
  claim (say called) == snapshot.recovered.fell_back()
  claim if succeeds { identical(cues.decode(snapshot.contents()), some(result)) }

  if snapshot.recovered.fell_back() { say("warning: {wording.fallback(snapshot.recovered)}") }
  cues.decode(snapshot.contents()) else fail NotCues {}
}

fn init(path: Path) {
  store.create(path, Stack.new().encode())
  Console.print("created an empty cue stack")
}

// With no path, it reads standard input.
fn read_sheet(path: Path?) -> Sheet {
  claim never uses files except [files.read]

  // A sheet is only used once it has been read to its end.
  claim if succeeds {
    any io.Reader.read_all(_, _) returned text { sheet.parse(text) returned result }
  }

  sheet.parse(io.reader_or_stdin(path).read_all())
}

fn edit_show(path: Path, wanted: Request) {
  claim never uses files except [store.open_to_edit, store.Editor.commit]
  claim before io.open_to_write(_, may_create, _) { not may_create }

  // A fallback is never built on without its warning.
  claim before store.Editor.commit(editor, _) { stack_in(editor.snapshot) returned _ }

  // What's committed is the request's outcome, for the cues that this editor found in the file.
  claim store.Editor.commit.calls.size <= 1
  claim before store.Editor.commit(editor, saved) {
    store.open_to_edit(path) returned editor
      and cues.decode(editor.snapshot.contents()) is some(found)
      and wanted.outcome(editor.snapshot, found) returns outcome
      and saved == outcome.stack.encode()
  }

  // An edit is confirmed only once it's on the disk.
  claim before Console.print(line) {
    any store.Editor.commit(_, _) returned generation {
      any stack_in(snapshot) returned found {
        wanted.outcome(snapshot, found) returns outcome
          and line == wording.confirmation(outcome.summary, generation)
      }
    }
  }

  claim if succeeds { store.Editor.commit returned _ }

  editor = store.open_to_edit(path)

  // Taking this apart lets a large stack be freed before the commit needs memory of its own.
  Outcome { stack, summary } = wanted.outcome(editor.snapshot, stack_in(editor.snapshot))
  generation = editor.commit(stack.encode())
  Console.print(wording.confirmation(summary, generation))
}

fn list(path: Path) {
  // It prints a line for each cue of the generation that was opened, in order, and nothing else.
  claim if succeeds {
    any stack_in(snapshot) returned stack {
      read_show(path) returned snapshot and Console.print.calls.size == stack.cues.size
    }
  }

  claim before Console.print(line) {
    any stack_in(_) returned stack {
      stack.cues.get(Console.print.calls.size) is some(cue) and line == wording.cue_line(cue)
    }
  }

  for cue in stack_in(read_show(path)).cues { Console.print(wording.cue_line(cue)) }
}

fn verify(path: Path) -> u8 {
  // It warns as the other commands do, and only passes a file whose other generation passes too.
  claim if succeeds {
    any stack_in(snapshot) returned _ {
      read_show(path) returned snapshot
        and (result == 0) == (snapshot.recovered.other is some(other) and other.is_intact())
    }
  }

  snapshot = read_show(path)
  cue_count = stack_in(snapshot).cues.size
  for line in wording.verification(snapshot.recovered, cue_count) { Console.print(line) }
  if snapshot.recovered.is_sound() { 0 } else { exit_damaged }
}

fn run(path: Path, typed: Command<cli.FileOrDash>) -> u8 {
  // A command makes one commit at most, and never holds the show while it reads a sheet.
  claim edit_show.calls.size <= 1
  claim before read_sheet(_) { not edit_show called }

  // Every other command is an edit, so one that's added without an arm below breaks this.
  claim if succeeds and typed is not :init | :list | :verify { edit_show returned _ }

  match typed {
    :init => init(path)
    :list => list(path)
    :verify => return verify(path)
    :apply(source, loading) => edit_show(path, :sheet(read_sheet(source.path()), loading.replace))
    :undo => edit_show(path, :undo)
    else => if typed.as_edit() is some(wanted) { edit_show(path, :single(wanted)) }
  }

  0
}

fn main() -> u8 {
  options = cli.read<Options>("cues") catch e { return cli.report(e) }
  refusing = "refusing to open {options.file.text()}"
  with LongWait = WaitNotice { name: options.file.text() } {
    run(options.file.path(), options.command)
  } catch e {
    match e {
      io.Error(error) => stop(exit_failed, error.unquoted())
      cues.Refusal(refusal) => stop(exit_failed, wording.refusal(refusal))
      sheet.Problem(problem) => stop(exit_failed, wording.sheet_problem(problem))
      undo.Refusal(refusal) => stop(exit_failed, wording.undo_refusal(refusal))
      store.Unreadable(failure) => {
        // `stop` would cut a long list of pages short.
        say("the edit wasn't saved: {wording.unreadable(failure.pages)}")
        exit_failed
      }
      commit.Failure(failure) => stop(exit_failed, wording.commit_failure(failure))
      plan.NoHigherGeneration(_) => stop(exit_failed, "the file has run out of generation numbers")
      recovery.NothingVerifies(damage) =>
        stop(exit_unusable, "{refusing}: {wording.nothing_verifies(damage)}")
      NotCues(_) => stop(exit_unusable, "{refusing}: its pages verify, but don't hold a cue stack")
    }
  }
}
