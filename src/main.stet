// cues FILE COMMAND
import cli
import io
import system
import ./cues { Number, Seconds, Stack }
import ./levels { Assignments }
import ./plan
import ./recovery
import ./store { Snapshot }
import ./wording

// Keeps a show's lighting cues in a crash-safe file.
data Options { file: cli.File, command: Command }

type Command =
  | init                                              // create a file with no cues
  | add(number: Number, levels: Assignments, Timing)  // add a cue, with levels such as 12=75
  // change a cue's fade or some of its levels
  | change(number: Number, levels: Assignments, Timing)
  | delete(number: Number)  // delete a cue
  | list                    // print the cues in playing order
  | verify                  // check every page of both generations

data Timing {
  fade: Seconds?,  // the fade time, which is 0 for a new cue unless it's given
}

Options is cli.Cli { file as "FILE", command as "COMMAND" }
Timing is cli.Cli { fade as "--fade SECONDS" }

// A wrong command line exits with 2.
const exit_failed: u8 = 1
const exit_damaged: u8 = 3
const exit_unusable: u8 = 4

// The pages verify, but they don't hold a cue stack that this program can read.
data NotCues {}

fn say(message: Str) { io.print_error("cues: {message}") }

fn stop(exit_code: u8, message: Str) -> u8 {
  io.report(exit_code, "cues: {system.unquoted_line(message)}")
}

// Every command gets its cues here, so none can miss the warning.
fn stack_in(snapshot: Snapshot) -> Stack {
  claim (say called) == snapshot.recovered.fell_back()

  if snapshot.recovered.fell_back() { say("warning: {wording.fallback(snapshot.recovered)}") }
  cues.decode(snapshot.contents()) else fail NotCues {}
}

fn init(path: Path) {
  store.create(path, Stack.new().encode())
  Console.print("created an empty cue stack")
}

fn edit_cue<E>(path: Path, number: Number, done: Str, apply: fn(edit Stack) fails E) {
  // An edit is confirmed only once it's on the disk.
  claim before Console.print(_) { store.Editor.commit returned _ } except [apply]

  editor = store.open_to_edit(path)
  var stack = stack_in(editor.snapshot)
  apply(edit stack)
  generation = editor.commit(stack.encode())
  Console.print("{done} cue {wording.number(number)} (generation {generation})")
}

fn list(path: Path) {
  for cue in stack_in(store.read(path)).cues { Console.print(wording.cue_line(cue)) }
}

fn verify(path: Path) -> u8 {
  snapshot = store.read(path)
  cue_count = stack_in(snapshot).cues.size
  for line in wording.verification(snapshot.recovered, cue_count) { Console.print(line) }
  if snapshot.recovered.is_sound() { 0 } else { exit_damaged }
}

fn run(path: Path, command: Command) -> u8 {
  match command {
    :init => init(path)
    :add(number, given, timing) => edit_cue(path, number, "added", (edit stack) => {
      stack.add(number, timing.fade else 0, levels.by_channel(given))
    })
    :change(number, given, timing) => edit_cue(path, number, "changed", (edit stack) => {
      stack.change(number, timing.fade, levels.by_channel(given))
    })
    :delete(number) => edit_cue(path, number, "deleted", (edit stack) => stack.delete(number))
    :list => list(path)
    :verify => return verify(path)
  }

  0
}

fn main() -> u8 {
  options = cli.read<Options>("cues") catch e { return cli.report(e) }
  refusing = "refusing to open {options.file.text()}"
  run(options.file.path(), options.command) catch e {
    match e {
      io.Error(error) => stop(exit_failed, error.unquoted())
      cues.Refusal(refusal) => stop(exit_failed, wording.refusal(refusal))
      store.CommitFailure(failure) => stop(exit_failed, wording.commit_failure(failure))
      plan.NoHigherGeneration(_) => stop(exit_failed, "the file has run out of generation numbers")
      recovery.NothingVerifies(damage) =>
        stop(exit_unusable, "{refusing}: {wording.nothing_verifies(damage)}")
      NotCues(_) => stop(exit_unusable, "{refusing}: its pages verify, but don't hold a cue stack")
    }
  }
}
