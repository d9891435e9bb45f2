// What the operator types after FILE, on the command line or in a sheet. The comment on each case
// or field is its text in `--help`.
import cli
import ./cues { Edit, Number, Seconds }
import ./levels { Assignments }
import ./selection { Selection }

// `Name` is the type of a sheet's name, which can be a file only on the command line.
pub type Command<Name> =
  | init                            // create a file with no cues
  | add(number: Number, TypedLook)  // add a cue, with levels such as 12=75
  // change the fade or some levels of a cue, or of a range such as 10-19
  | change(cues: Selection, Change)
  | delete(cues: Selection)            // delete a cue or a range
  | move(cues: Selection, to: Number)  // renumber a cue or a range, so that it starts at TO
  | copy(cues: Selection, to: Number)  // copy a cue or a range, so that the copy starts at TO
  | apply(sheet: Name, Loading)        // make a text file's edits at once (- is standard input)
  | undo                               // take back the last edit, which may be an undo
  | list                               // print the cues in playing order
  | verify                             // check every page of both generations

pub data TypedLook {
  levels: Assignments,
  fade: Seconds?,  // the fade time, which is 0 for a new cue unless it's given
}

// One that named nothing would only use up the undo.
pub type Change = TypedLook
  where it.fade is not none or not it.levels.is_empty(), "a change needs a fade or a level"

pub data Loading {
  replace: Bool,  // start from an empty stack
}

pub Loading is cli.Cli
pub Command<Name: cli.Cli> is cli.Cli
pub TypedLook is cli.Cli { levels as "LEVELS", fade as "--fade SECONDS" }

pub fn Command.as_edit(self) -> Edit? {
  // Every change that's typed, here or in a sheet, names something to change.
  claim if result is some(:change(_, fade, given)) { fade is not none or not given.is_empty() }

  match self {
    :add(number, look) => Edit.add(number, look.fade else 0, levels.by_channel(look.levels))
    :change(named, look) => Edit.change(named, look.fade, levels.by_channel(look.levels))
    :delete(named) => Edit.delete(named)
    :move(named, to) => Edit.renumber(named, to, :dropped)
    :copy(named, to) => Edit.renumber(named, to, :kept)
    :init | :apply(_, _) | :undo | :list | :verify => none
  }
}
