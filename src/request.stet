// All that one command does to the cues, which becomes one generation.
import ./cues { Edit, Stack }
import ./sheet { Sheet }
import ./store { Snapshot }
import ./undo
import ./wording

pub type Request = single(Edit) | sheet(edits: Sheet, replaces: Bool) | undo

// The cues to save, and what to tell the operator once they are, as in "deleted 3 cues".
pub data Outcome { stack: Stack, summary: Text }

// `found` is the snapshot's current cues.
pub fn Request.outcome(self, snapshot: Snapshot, take found: Stack) -> Outcome {
  claim if succeeds {
    match self {
      :single(wanted) => cues.edited(old found, wanted) returns stack
        and identical(result.stack, stack)
        and result.summary == wording.edit_summary(wanted, old found)
      :sheet(edits, replaces) => edits.applied_to(
        if replaces { Stack.new() } else { old found }
      ) returns stack
        and identical(result.stack, stack)
        and result.summary == wording.sheet_summary(edits)
      :undo => undo.earlier(snapshot) returns earlier
        and identical(result.stack, earlier.stack)
        and result.summary == wording.undo_summary(earlier)
    }
  }

  match self {
    :single(wanted) => {
      summary = wording.edit_summary(wanted, found)
      Outcome { stack: cues.edited(found, wanted), summary }
    }
    :sheet(edits, replaces) => {
      stack = edits.applied_to(if replaces { Stack.new() } else { found })
      Outcome { stack, summary: wording.sheet_summary(edits) }
    }
    :undo => {
      earlier = undo.earlier(snapshot)
      summary = wording.undo_summary(earlier)
      Outcome { stack: earlier.stack, summary }
    }
  }
}
