// Finds the cues that an undo brings back: those of the generation that isn't current.
import ./cues { Stack }
import ./header { Slot }
import ./recovery { Generation }
import ./store { Snapshot }

pub data Earlier { generation: u64, stack: Stack }

pub type Refusal = no_edit_yet | damaged(slot: Slot, found: Generation?) | not_cues(generation: u64)

pub fn earlier(snapshot: Snapshot) -> Earlier fails Refusal {
  // It finds just the cues of the other generation, and only if that passes.
  claim if succeeds {
    snapshot.recovered.other is some(other)
      and other.is_intact()
      and result.generation == other.number()
      and snapshot.other_contents() is some(contents)
      and identical(cues.decode(contents), some(result.stack))
  }

  current = snapshot.recovered.current
  other = snapshot.recovered.other else fail Refusal.damaged(current.slot.other(), none)

  // Only `init` gives both headers the same table. Their numbers wouldn't tell, since a new show
  // that falls back has generations 1 and 0 again after its first edit.
  if other.header.table == current.header.table { fail Refusal.no_edit_yet }

  contents = snapshot.other_contents() else fail Refusal.damaged(other.slot, other)
  stack = cues.decode(contents) else fail Refusal.not_cues(other.number())
  Earlier { generation: other.number(), stack }
}
