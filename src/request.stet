// All that one command does to the cues, which becomes one generation.
import ./cues { Edit, Stack }
import ./sheet { Sheet }

pub type Request = single(Edit) | sheet(edits: Sheet, replaces: Bool)

pub fn Request.applied_to(self, take found: Stack) -> Stack {
  claim if succeeds {
    match self {
      :single(wanted) => cues.edited(old found, wanted) returns stack and identical(result, stack)
      :sheet(edits, false) => edits.applied_to(old found) returns stack and identical(result, stack)
      :sheet(edits, true) =>
        edits.applied_to(Stack.new()) returns stack and identical(result, stack)
    }
  }

  match self {
    :single(wanted) => cues.edited(found, wanted)
    :sheet(edits, replaces) => edits.applied_to(if replaces { Stack.new() } else { found })
  }
}
