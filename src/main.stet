// cues FILE COMMAND
import cli
import io
import system
import ./cues { Stack }
import ./recovery
import ./store { Snapshot }
import ./wording

// Keeps a show's lighting cues in a crash-safe file.
data Options { file: cli.File, command: Command }

type Command =
  | init  // create a file with no cues
  | list  // print the cues in playing order

Options is cli.Cli { file as "FILE", command as "COMMAND" }

// A wrong command line exits with 2.
const exit_failed: u8 = 1
const exit_unusable: u8 = 4

// The pages verify, but they don't hold a cue stack that this program can read.
data NotCues {}

fn say(message: Str) { io.print_error("cues: {message}") }

fn stop(exit_code: u8, message: Str) -> u8 {
  io.report(exit_code, "cues: {system.unquoted_line(message)}")
}

// Every command gets its cues here, so none can miss the warning.
fn stack_in(snapshot: Snapshot) -> Stack {
  if snapshot.recovered.fell_back() { say("warning: {wording.fallback(snapshot.recovered)}") }
  cues.decode(snapshot.contents()) else fail NotCues {}
}

fn init(path: Path) {
  store.create(path, Stack.new().encode())
  Console.print("created an empty cue stack")
}

fn list(path: Path) {
  for cue in stack_in(store.read(path)).cues { Console.print(wording.cue_line(cue)) }
}

fn run(path: Path, command: Command) -> u8 {
  match command {
    :init => init(path)
    :list => list(path)
  }

  0
}

fn main() -> u8 {
  options = cli.read<Options>("cues") catch e { return cli.report(e) }
  refusing = "refusing to open {options.file.text()}"
  run(options.file.path(), options.command) catch e {
    match e {
      io.Error(error) => stop(exit_failed, error.unquoted())
      recovery.NothingVerifies(damage) =>
        stop(exit_unusable, "{refusing}: {wording.nothing_verifies(damage)}")
      NotCues(_) => stop(exit_unusable, "{refusing}: its pages verify, but don't hold a cue stack")
    }
  }
}
