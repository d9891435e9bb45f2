// What opening finds in a file after a commit, whether it finished or not. Nothing here runs.
//
// In each proof, `image` is the file that the commit read, and `after` is any file that it could
// leave. All that's assumed of the disk is that it keeps the pages that aren't written or cut off.
import ./header { Slot }
import ./page_table
import ./pages { Pointer, header_pages, page_size }
import ./plan { Plan }
import ./recovery { Generation, Recovered }
import ./shadow { are_written }

// The pages that the plan writes or cuts off may hold anything, or be missing.
pub spec fn keeps_other_pages(image: [u8], next: Plan, after: [u8]) -> Bool {
  every page: u32 {
    if page < next.used_pages
        and (page + 1) * page_size <= image.size
        and page != next.slot.page
        and (every write in next.writes { write.page != page }) {
      pages.is_unchanged(image, after, page)
    }
  }
}

// The new generation opens with its contents and no warning. The one before it is as it was.
pub proof fn a_finished_commit_opens(
  image: [u8],
  before: Recovered,
  contents: [u8],
  next: Plan,
  after: [u8],
) {
  require before.is_from(image) and plan.next_generation(image, before, contents) == next
  require keeps_other_pages(image, next, after)
  require are_written(after, next.writes)
    and pages.has_page(after, next.slot.page, next.header.encode())
  claim recovery.recover(after).current.header == next.header
  claim recovery.recover(after).current.contents(after) == contents
  claim not recovery.recover(after).fell_back()
  claim recovery.recover(after).other is some(previous)
    and previous.header == before.current.header
    and previous.is_intact()
    and previous.contents(after) == before.current.contents(image)

  a_commit_spares(image, before, contents, next, after)
  current_survives(image, before, after)
  prove header.read(after, next.slot) == next.header
  if recovery.examine(after, next.slot) is some(found) { stored_is_found(after, found, contents) }

  is_examined(after, before.current)
}

// Of the pages that matter, only the header that isn't current may differ.
spec fn spares(image: [u8], before: Recovered, after: [u8]) -> Bool {
  every page: u32 {
    if (page < header_pages or plan.is_reached(before, page))
        and page != before.current.slot.other().page
        and (page + 1) * page_size <= image.size {
      pages.is_unchanged(image, after, page)
    }
  }
}

proof fn a_commit_spares(image: [u8], before: Recovered, contents: [u8], next: Plan, after: [u8]) {
  require before.is_from(image) and plan.next_generation(image, before, contents) == next
  require keeps_other_pages(image, next, after)
  claim next.slot == before.current.slot.other() and spares(image, before, after)
}

proof fn current_survives(image: [u8], before: Recovered, after: [u8]) {
  require before.is_from(image) and spares(image, before, after)
  claim before.current.is_in(after)
  claim before.current.contents(after) == before.current.contents(image)
  claim every entry in before.current.table.entries { pages.is_unchanged(image, after, entry.page) }

  table = before.current.table
  prove every link in table.chain {
    pages.passes(image, link) and plan.is_reached(before, link.page)
  }

  prove every link in table.chain { pages.is_unchanged(image, after, link.page) }
  prove every entry in table.entries {
    pages.passes(image, entry) and plan.is_reached(before, entry.page)
  }

  prove every entry in table.entries { pages.is_unchanged(image, after, entry.page) }
  prove pages.is_unchanged(image, after, before.current.slot.page)
  stays_in(image, after, before.current)
}

// A generation depends on nothing but its header and the pages that it reaches.
proof fn stays_in(image: [u8], after: [u8], generation: Generation) {
  require generation.is_in(image) and pages.is_unchanged(image, after, generation.slot.page)
  require every link in generation.table.chain { pages.is_unchanged(image, after, link.page) }
  require every entry in generation.table.entries { pages.is_unchanged(image, after, entry.page) }
  claim generation.is_in(after) and generation.contents(after) == generation.contents(image)

  page_table.stays_at(image, after, generation.header.table, generation.table)
  entries = generation.table.entries
  prove every entry in entries {
    pages.contents_at(image, entry) == pages.contents_at(after, entry)
  }

  flat_map_same(
    entries,
    entry => pages.contents_at(image, entry),
    entries,
    entry => pages.contents_at(after, entry),
  )
}

proof fn stored_is_found(image: [u8], found: Generation, contents: [u8]) {
  require found.is_in(image) and plan.stores(image, found.header.table, contents)
  claim found.is_intact() and found.contents(image) == contents

  prove every entries: List<Pointer> {
    if page_table.lists(image, found.header.table, entries) {
      found.table.is_complete and found.table.entries == entries
    }
  } by {
    page_table.reads_back(image, found.header.table, entries, found.table)
  }
}

proof fn is_examined(image: [u8], generation: Generation) {
  require generation.is_in(image)
  claim recovery.examine(image, generation.slot) is some(found)
    and found.header == generation.header
    and found.table == generation.table
    and found.is_intact() == generation.is_intact()

  if recovery.examine(image, generation.slot) is some(found) {
    page_table.is_the_only_table(image, generation.header.table, generation.table, found.table)
  }
}
