// What the operator reads.
import ./commit
import ./cues { Cue, Edit, Stack }
import ./header { Slot }
import ./recovery { Generation, NothingVerifies, Recovered }
import ./selection { Selection }
import ./sheet { Sheet }
import ./undo { Earlier }
import ./writer { Trouble }

pub fn number(value: cues.Number) -> Text { value.text().without_trailing_zeros() }

// For example, "cue 1.5  fade 3s  1=100 2=50".
pub fn cue_line(cue: Cue) -> Text {
  levels = cue.levels.keys().sorted().map(channel => "{channel}={cue.level(channel)}")
  look = if levels.is_empty() { "blackout" } else { levels.join(" ") }
  "cue {number(cue.number)}  fade {cue.fade.text().without_trailing_zeros()}s  {look}"
}

fn counted(named: Selection, found: Stack) -> Text {
  found.cues.count(cue => named.has(cue.number)).with_noun("cue", "cues")
}

fn named_or_counted(named: Selection, found: Stack) -> Text {
  if named.is_range { counted(named, found) } else { "cue {number(named.first)}" }
}

// What an edit does to the stack that it finds, as in "deleted 3 cues".
pub fn edit_summary(wanted: Edit, found: Stack) -> Text {
  match wanted {
    :add(cue, _, _) => "added cue {number(cue)}"
    :set(cue, _, _) => "set cue {number(cue)}"
    :change(named, _, _) => "changed {named_or_counted(named, found)}"
    :delete(named) => "deleted {named_or_counted(named, found)}"
    :renumber(named, _, :dropped) => "moved {counted(named, found)}"
    :renumber(named, _, :kept) => "copied {counted(named, found)}"
  }
}

pub fn sheet_summary(edits: Sheet) -> Text {
  "applied {edits.lines.size.with_noun("edit", "edits")}"
}

pub fn undo_summary(earlier: Earlier) -> Text {
  "restored generation {earlier.generation} with {earlier.stack.cues.size.with_noun("cue", "cues")}"
}

pub fn confirmation(done: Str, generation: u64) -> Text { "{done} (generation {generation})" }

pub fn refusal(reason: cues.Refusal) -> Text {
  match reason {
    :taken(cue) => "there's already a cue {number(cue)}"
    :missing(named) if named.is_range =>
      "there's no cue from {number(named.first)} to {number(named.last)}"
    :missing(named) => "there's no cue {number(named.first)}"
    :too_large(cue) => "cue {number(cue)} would get a number that's too large to hold"
  }
}

pub fn sheet_problem(problem: sheet.Problem) -> Text {
  match problem {
    :malformed(line, reason) => "line {line}: {reason}"
    :refused(line, reason) => "line {line}: {refusal(reason)}"
    :no_edits => "the sheet has no edits"
  }
}

pub fn undo_refusal(reason: undo.Refusal) -> Text {
  match reason {
    :no_edit_yet => "there's nothing to undo"
    :damaged(slot, found) => "can't undo: {condition(slot, found)}"
    :not_cues(generation) => "can't undo: generation {generation} doesn't hold a cue stack"
  }
}

fn trouble(cause: Trouble) -> Text {
  match cause {
    :gone(name) => "{name}: it was removed or replaced during the edit"
    :disk(error) => error.unquoted()
  }
}

pub fn commit_failure(failure: commit.Failure) -> Text {
  match failure {
    :not_saved(cause) => "the edit wasn't saved: {trouble(cause)}"
    :unconfirmed(cause) => "the edit may or may not have been saved: {trouble(cause)}"
  }
}

// For example, "the disk can't read pages 2, 6".
pub fn unreadable(pages: [Int]) -> Text {
  noun = if pages.size == 1 { "page" } else { "pages" }
  "the disk can't read {noun} {pages.map(page => "{page}").join(", ")}"
}

pub fn read_warning(pages: [Int]) -> Text {
  "warning: {unreadable(pages)}; copy the show to a sound disk"
}

fn condition(slot: Slot, found: Generation?) -> Text {
  generation = found else return "header {slot.letter} is half-written or damaged"
  subject = "generation {generation.number()} (header {slot.letter})"
  match generation.damaged_page {
    some(page) => "{subject} is damaged at page {page}"
    none => "{subject} passes"
  }
}

pub fn fallback(recovered: Recovered) -> Text {
  cause = condition(recovered.current.slot.other(), recovered.other)
  loss = if recovered.other is none { "may be" } else { "is" }
  "{cause}; falling back to generation {recovered.current.number()}, so the latest edit {loss} missing"
}

pub fn verification(recovered: Recovered, cue_count: Int) -> List<Text> {
  current = recovered.current
  [
    "current: {condition(current.slot, current)}, with {cue_count.with_noun("cue", "cues")}",
    "other:   {condition(current.slot.other(), recovered.other)}",
  ]
}

pub fn nothing_verifies(failure: NothingVerifies) -> Text {
  if failure.a is none and failure.b is none {
    return "it isn't a cue file, or both of its headers are damaged"
  }

  "neither generation passes: {condition(:a, failure.a)}, and {condition(:b, failure.b)}"
}
