// What opening finds in a file after a commit, whether it finished or not. Nothing here runs.
//
// In each proof, `image` is the file that the commit read, and `after` is any file that it could
// leave. All that's assumed of the disk is that it keeps the pages that aren't written or cut off.
import ./cues
import ./header { Slot }
import ./page_table
import ./pages { Image, Pointer, header_pages, page_size }
import ./plan { Plan }
import ./recovery { Generation, Recovered }
import ./shadow { are_written }
import ./store { Snapshot }
import ./undo

// The pages that the plan writes or cuts off may hold anything, or be missing.
pub spec fn keeps_other_pages(image: Image, next: Plan, after: Image) -> Bool {
  every page: u32 {
    if page < next.used_pages
        and pages.is_there(image, page)
        and page != next.slot.page
        and (every write in next.writes { write.page != page }) {
      pages.is_unchanged(image, after, page)
    }
  }
}

pub spec fn is_finished(image: Image, next: Plan, after: Image) -> Bool {
  keeps_other_pages(image, next, after)
    and are_written(after, next.writes)
    and pages.has_page(after, next.slot.page, next.header.encode())
}

// The new generation opens with its contents and no warning. The one before it is as it was.
pub proof fn a_finished_commit_opens(
  image: Image,
  before: Recovered,
  contents: [u8],
  next: Plan,
  after: Image,
) {
  require before.is_from(image) and plan.next_generation(image, before, contents) == next
  require is_finished(image, next, after)
  claim recovery.recover(after).current.header == next.header
  claim recovery.recover(after).current.contents(after) == contents
  claim not recovery.recover(after).fell_back()
  claim recovery.recover(after).other is some(previous)
    and previous.header == before.current.header
    and previous.is_intact()
    and previous.contents(after) == before.current.contents(image)

  a_commit_spares(image, before, contents, next, after)
  current_survives(image, before, after)
  prove header.read(after, next.slot) == next.header
  if recovery.examine(after, next.slot) is some(found) { stored_is_found(after, found, contents) }

  is_examined(after, before.current)
}

// The commit stopped before its header was whole, or has put back the one that it replaced. Until
// any tombstone is there, it writes no page, so the file hasn't grown.
pub spec fn is_unfinished(image: Image, next: Plan, after: Image) -> Bool {
  keeps_other_pages(image, next, after)
    and (header.read(after, next.slot) is none
      or header.read(after, next.slot) == next.tombstone
      or (pages.is_unchanged(image, after, next.slot.page)
        and (next.tombstone is none or has_no_new_pages(image, after))))
}

spec fn has_no_new_pages(image: Image, after: Image) -> Bool {
  every page: u32 {
    if pages.is_there(after, page) { pages.is_there(image, page) }
  }
}

// Until the new header is whole, the same generation opens, with the same contents.
pub proof fn an_unfinished_commit_is_absent(
  image: Image,
  before: Recovered,
  contents: [u8],
  next: Plan,
  after: Image,
) {
  require before.is_from(image) and plan.next_generation(image, before, contents) == next
  require is_unfinished(image, next, after)
  claim recovery.recover(after).current.header == before.current.header
  claim recovery.recover(after).current.contents(after) == before.current.contents(image)

  a_commit_spares(image, before, contents, next, after)
  current_survives(image, before, after)
  is_examined(after, before.current)
  if recovery.examine(after, next.slot) is some(found) {
    if next.tombstone == found.header {
      prove not found.is_intact()
    } else if before.other is some(other) {
      other_survives(image, before, after, other)
      is_examined(after, other)
    }
  }
}

// A generation that passes still opens, unless a newer one does, so long as its own header, table
// and pages read as they did. Any other page may be damaged, missing or unreadable.
pub proof fn other_pages_never_matter(image: Image, generation: Generation, after: Image) {
  require generation.is_in(image) and generation.is_intact()
  require pages.is_unchanged(image, after, generation.slot.page)
  require every link in generation.table.chain { pages.is_unchanged(image, after, link.page) }
  require every entry in generation.table.entries { pages.is_unchanged(image, after, entry.page) }
  claim recovery.recover(after) returns opened and opened.current.number() >= generation.number()

  stays_in(image, after, generation)
  is_examined(after, generation)
}

pub proof fn a_new_file_opens(contents: [u8], image: Image) {
  require plan.first_image(contents) == image
  claim recovery.recover(image).current.contents(image) == contents
  claim recovery.recover(image).is_sound() and not recovery.recover(image).fell_back()

  // Header B leads to the same table.
  if recovery.examine(image, :a) is some(found) { stored_is_found(image, found, contents) }
}

// After any finished commit, even one that followed a fallback, an undo finds the cues from before.
pub proof fn a_commit_can_be_undone(before: Snapshot, contents: [u8], next: Plan, after: Snapshot) {
  require cues.decode(before.contents()) is not none
  require plan.next_generation(before.image, before.recovered, contents) == next
  require is_finished(before.image, next, after.image)
  require recovery.recover(after.image) == after.recovered
  claim undo.earlier(after) returns earlier
    and earlier.generation == before.recovered.current.number()
    and identical(cues.decode(before.contents()), some(earlier.stack))

  a_finished_commit_opens(before.image, before.recovered, contents, next, after.image)
}

pub proof fn an_undo_restores_the_cues(
  before: Snapshot,
  contents: [u8],
  editing: Plan,
  edited: Snapshot,
  undoing: Plan,
  after: Snapshot,
) {
  require cues.decode(before.contents()) is not none
  require plan.next_generation(before.image, before.recovered, contents) == editing
  require is_finished(before.image, editing, edited.image)
  require recovery.recover(edited.image) == edited.recovered
  require plan.next_generation(edited.image, edited.recovered, undo.earlier(edited).stack.encode())
    == undoing
  require is_finished(edited.image, undoing, after.image)
  require recovery.recover(after.image) == after.recovered
  claim cues.decode(after.contents()) == cues.decode(before.contents())

  a_commit_can_be_undone(before, contents, editing, edited)
  restored = undo.earlier(edited).stack
  a_finished_commit_opens(edited.image, edited.recovered, restored.encode(), undoing, after.image)
  cues.a_stack_reads_back(restored)
}

pub proof fn two_undos_change_nothing(
  before: Snapshot,
  first: Plan,
  undone: Snapshot,
  second: Plan,
  after: Snapshot,
) {
  require cues.decode(before.contents()) is not none
  require plan.next_generation(before.image, before.recovered, undo.earlier(before).stack.encode())
    == first
  require is_finished(before.image, first, undone.image)
  require recovery.recover(undone.image) == undone.recovered
  require plan.next_generation(undone.image, undone.recovered, undo.earlier(undone).stack.encode())
    == second
  require is_finished(undone.image, second, after.image)
  require recovery.recover(after.image) == after.recovered
  claim cues.decode(after.contents()) == cues.decode(before.contents())

  an_undo_restores_the_cues(
    before,
    undo.earlier(before).stack.encode(),
    first,
    undone,
    second,
    after,
  )
}

pub proof fn a_new_file_has_nothing_to_undo(contents: [u8], image: Image) {
  require plan.first_image(contents) == image
  claim undo.earlier(Snapshot.of(image)) fails undo.Refusal.no_edit_yet

  a_new_file_opens(contents, image)
}

// Of the pages that matter, only the header that isn't current may differ.
spec fn spares(image: Image, before: Recovered, after: Image) -> Bool {
  every page: u32 {
    if (page < header_pages or plan.is_reached(before, page))
        and page != before.current.slot.other().page
        and pages.is_there(image, page) {
      pages.is_unchanged(image, after, page)
    }
  }
}

proof fn a_commit_spares(
  image: Image,
  before: Recovered,
  contents: [u8],
  next: Plan,
  after: Image,
) {
  require before.is_from(image) and plan.next_generation(image, before, contents) == next
  require keeps_other_pages(image, next, after)
  claim next.slot == before.current.slot.other() and spares(image, before, after)
}

proof fn current_survives(image: Image, before: Recovered, after: Image) {
  require before.is_from(image) and spares(image, before, after)
  claim before.current.is_in(after)
  claim before.current.contents(after) == before.current.contents(image)
  claim every entry in before.current.table.entries { pages.is_unchanged(image, after, entry.page) }

  stays_in(image, after, before.current)
}

proof fn other_survives(image: Image, before: Recovered, after: Image, other: Generation) {
  require before.is_from(image) and spares(image, before, after)
  require not plan.lacks_pages(image, before) or has_no_new_pages(image, after)
  require before.other == other and pages.is_unchanged(image, after, other.slot.page)
  claim other.is_in(after)

  stays_in(image, after, other)
}

// A generation depends on nothing but its header and the pages that it reaches.
proof fn stays_in(image: Image, after: Image, generation: Generation) {
  require generation.is_in(image) and pages.is_unchanged(image, after, generation.slot.page)
  require every link in generation.table.chain { pages.is_unchanged(image, after, link.page) }
  require every entry in generation.table.entries { pages.is_unchanged(image, after, entry.page) }
  claim generation.is_in(after) and generation.contents(after) == generation.contents(image)

  page_table.stays_at(image, after, generation.header.table, generation.table)
  entries = generation.table.entries

  flat_map_same(
    entries,
    entry => pages.contents_at(image, entry),
    entries,
    entry => pages.contents_at(after, entry),
  )
}

proof fn stored_is_found(image: Image, found: Generation, contents: [u8]) {
  require found.is_in(image) and plan.stores(image, found.header.table, contents)
  claim found.is_intact() and found.contents(image) == contents

  prove every entries: List<Pointer> {
    if page_table.lists(image, found.header.table, entries) {
      found.table.is_complete and found.table.entries == entries
    }
  } by {
    page_table.reads_back(image, found.header.table, entries, found.table)
  }
}

proof fn is_examined(image: Image, generation: Generation) {
  require generation.is_in(image)
  claim recovery.examine(image, generation.slot) is some(found)
    and found.header == generation.header
    and found.table == generation.table
    and found.is_intact() == generation.is_intact()

  if recovery.examine(image, generation.slot) is some(found) {
    page_table.is_the_only_table(image, generation.header.table, generation.table, found.table)
  }
}
