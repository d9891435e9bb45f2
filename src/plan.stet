// Works out all that a commit will write, before anything is written.
import ./header { Header, Slot }
import ./page_table
import ./pages { Image, Pointer, header_pages, page_size }
import ./recovery { Generation, Recovered }
import ./shadow { Shadow, Write, are_written }
import ./split

pub data Plan {
  used_pages: Int,      // neither header reaches a page from here on
  tombstone: Header?,   // this has to be in `slot` before anything else is written
  writes: List<Write>,  // the changed pages and the new table
  slot: Slot,
  header: Header,
}

pub data NoHigherGeneration {}

spec fn leads_to(generation: Generation, page: Int) -> Bool {
  (any link in generation.table.chain { link.page == page })
    or (any entry in generation.table.entries { entry.page == page })
}

// A damaged generation counts too, as far as its table can be read.
pub spec fn is_reached(recovered: Recovered, page: Int) -> Bool {
  leads_to(recovered.current, page) or (recovered.other is some(other) and leads_to(other, page))
}

fn reached_pages(recovered: Recovered) -> Set<u32> {
  claim every page: u32 { result.has(page) == is_reached(recovered, page) }

  var reached = Set<u32>()
  add_pages(edit reached, recovered.current)
  if recovered.other is some(other) { add_pages(edit reached, other) }
  reached
}

fn add_pages(edit reached: Set<u32>, generation: Generation) {
  claim every page: u32 {
    reached.has(page) == ((old reached).has(page) or leads_to(generation, page))
  }

  for link in generation.table.chain { reached.add(link.page) }
  for entry in generation.table.entries { reached.add(entry.page) }
}

// A header reaches a page that isn't there, as when the file has been cut short.
pub spec fn lacks_pages(image: Image, recovered: Recovered) -> Bool {
  any page: u32 {
    is_reached(recovered, page) and not pages.is_there(image, page)
  }
}

// As a file grows, the gap may happen to hold just what was cut off, as zeros do if that was
// padding. A lost generation would then pass again. So its header first gives way to one that has
// the same number and is damaged at the same page, but can never pass, since no table page is
// empty.
fn tombstone_for(image: Image, recovered: Recovered, reached: Set<u32>) -> Header? {
  proved require recovered.is_from(image)
  proved require every page: u32 { reached.has(page) == is_reached(recovered, page) }
  claim (result is not none) == lacks_pages(image, recovered)
  claim if result is some(tombstone) {
    tombstone.table.used == 0 and tombstone.generation == recovered.other?.number()
  }

  other = try recovered.other
  damaged_page = try other.damaged_page
  if reached.all(page => pages.page_at(image, page) is not none) { return none }
  Header { generation: other.number(), table: Pointer { page: damaged_page, used: 0, checksum: 0 } }
}

// The pointer leads to a whole table, whose pages all pass and hold just these contents.
pub spec fn stores(image: Image, table: Pointer, contents: [u8]) -> Bool {
  any entries: List<Pointer> {
    page_table.lists(image, table, entries)
      and (every entry in entries { pages.passes(image, entry) })
      and pages.contents_of(image, entries) == contents
  }
}

// Plans the commit that makes `contents` the next generation.
pub fn next_generation(image: Image, recovered: Recovered, contents: [u8]) -> Plan
    fails NoHigherGeneration {
  proved require recovered.is_from(image)
  claim fails
    == (recovered.current.number() == u64.max_value()
      or recovered.other?.number() == u64.max_value())
  claim if succeeds {
    result.slot != recovered.current.slot
      and result.header.generation > recovered.current.number()
      and (if recovered.other is some(other) { result.header.generation > other.number() })
  }

  claim if succeeds {
    every write in result.writes {
      write.page >= header_pages and not is_reached(recovered, write.page)
    }
  }

  claim if succeeds {
    result.used_pages >= header_pages and every page: u32 {
      if is_reached(recovered, page) { page < result.used_pages }
    }
  }

  claim if succeeds {
    match result.tombstone {
      some(tombstone) =>
        tombstone.table.used == 0 and tombstone.generation == recovered.other?.number()
      none => not lacks_pages(image, recovered)
    }
  }

  // The table is new even if the contents aren't, which is how an undo knows of the edit.
  claim if succeeds { result.header.table != recovered.current.header.table }

  // No write undoes another.
  claim if succeeds {
    every i in 1..result.writes.size { result.writes[i - 1].page < result.writes[i].page }
  }

  // Once the pages are written, the new header leads to the contents.
  claim if succeeds {
    every after: Image {
      if are_written(after, result.writes)
          and (every entry in recovered.current.table.entries {
            pages.is_unchanged(image, after, entry.page)
          }) {
        stores(after, result.header.table, contents)
      }
    }
  }

  highest = max(recovered.current.number(), recovered.other?.number() else 0)
  generation = highest.checked_add(1) else fail NoHigherGeneration {}

  reached = reached_pages(recovered)
  var used_pages = header_pages
  for page in reached { used_pages = max(used_pages, Int(page) + 1) }

  tombstone = tombstone_for(image, recovered, reached)
  var shadow = Shadow.new(reached)
  table = lay_out(
    edit shadow,
    recovered.current.table.entries,
    recovered.current.data_pages(image),
    contents,
  )
  Plan {
    used_pages,
    tombstone,
    writes: shadow.writes,
    slot: recovered.current.slot.other(),
    header: Header { generation, table },
  }
}

spec fn still_hold(image: Image, entries: [Pointer], contents: [[u8]]) -> Bool {
  entries.size == contents.size
    and every i, entry in entries { pages.holds(image, entry, contents[i]) }
}

// Adds the pages that have changed and a new table, and returns the pointer to the table.
fn lay_out(
  edit shadow: Shadow,
  old_entries: [Pointer],
  old_pages: [[u8]],
  contents: [u8],
) -> Pointer {
  proved require old_entries.size == old_pages.size
  claim identical(shadow.reserved, old shadow.reserved)
  claim not shadow.reserved.has(result.page)
  claim every image: Image {
    if are_written(image, shadow.writes) and still_hold(image, old_entries, old_pages) {
      stores(image, result, contents)
    }
  }

  pieces = split.split(old_pages, contents)
  var entries = List<Pointer>()
  for done, piece in pieces {
    invariant every image: Image {
      if are_written(image, shadow.writes) and still_hold(image, old_entries, old_pages) {
        (every entry in entries { pages.passes(image, entry) })
          and pages.contents_of(image, entries)
            == contents[..if done == 0 { 0 } else { pieces[done - 1].end }]
      }
    }

    entries.push(match piece.kept {
      some(index) => old_entries[index]
      none => shadow.add(contents[piece.start..piece.end])
    })
  }

  page_table.write(edit shadow, entries)
}

// Returns a new file's image. Both headers are written, as generations 1 and 0 of the same table,
// so that a header that can't be read always means damage.
pub fn first_image(contents: [u8]) -> Image {
  claim result.unreadable.is_empty()
  claim header.read(result, :a)?.table == header.read(result, :b)?.table
  claim every slot: Slot {
    header.read(result, slot) is some(found)
      and found.generation == (if slot is :a { 1 } else { 0 })
      and stores(result, found.table, contents)
  }

  var shadow = Shadow.new(Set())
  table = lay_out(edit shadow, [], [], contents)
  var image = Image {
    bytes: concat([
      Header { generation: 1, table }.encode(),
      Header { generation: 0, table }.encode(),
    ]),
  }

  spec headers = image.bytes
  for done, write in shadow.writes {
    invariant image.unreadable.is_empty()
      and image.bytes.size == (header_pages + done) * page_size
      and image.bytes[..header_pages * page_size] == headers
    invariant are_written(image, shadow.writes[..done])

    image.bytes.extend(write.bytes)
  }

  image
}
