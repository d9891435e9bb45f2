// The page table, which lists a generation's data pages in order. It's a chain of pages. Each holds
// a pointer to the next, or zeros if it's the last, and then its entries.
import ./pages { Image, Pointer, page_size, pointer_size }
import ./shadow { Shadow, are_written }

const entries_per_page = page_size / pointer_size - 1
const end_of_chain = Pointer { page: 0, used: 0, checksum: 0 }

pub data TablePage { next: Pointer?, entries: List<Pointer> }

// As much of a table as can be read. If it isn't complete, the last page of `chain` is at fault.
pub data Table { chain: List<Pointer>, entries: List<Pointer>, is_complete: Bool }
  where chain.size > 0

// The chain from `link` is whole, and lists just these entries, with every page full but the last.
pub spec fn lists(image: Image, link: Pointer, entries: [Pointer]) -> Bool {
  decreases entries.size

  if not is_table_page(image, link) { return false }
  if entries.size <= entries_per_page {
    return entries_at(image, link) == entries and next_link(image, link) is none
  }

  entries_at(image, link) == entries[..entries_per_page]
    and next_link(image, link) is some(next)
    and lists(image, next, entries[entries_per_page..])
}

// Returns the pointer to the table's first page.
pub fn write(edit shadow: Shadow, entries: [Pointer]) -> Pointer {
  claim identical(shadow.reserved, old shadow.reserved)
  claim not shadow.reserved.has(result.page)
  claim every image: Image {
    if are_written(image, shadow.writes) {
      lists(image, result, entries) and are_written(image, old shadow.writes)
    }
  }

  // A page holds the checksum of the next one, so the chain is built from its end.
  page_count = max(entries.size.ceil_div(entries_per_page), 1)
  var next = end_of_chain
  for index in reverse 0..page_count {
    invariant if index == page_count { next == end_of_chain }
    invariant every image: Image {
      if are_written(image, shadow.writes) {
        are_written(image, old shadow.writes)
          and if index < page_count { lists(image, next, entries[index * entries_per_page..]) }
      }
    }

    next = write_page(
      edit shadow,
      next,
      entries[index * entries_per_page..].first_items(entries_per_page),
    )
  }

  next
}

fn write_page(edit shadow: Shadow, next: Pointer, entries: [Pointer]) -> Pointer {
  require entries.size <= entries_per_page
  claim identical(shadow.reserved, old shadow.reserved)
  claim not shadow.reserved.has(result.page)
  claim every image: Image {
    if are_written(image, shadow.writes) {
      are_written(image, old shadow.writes)
        and is_table_page(image, result)
        and entries_at(image, result) == entries
        and next_link(image, result) == if next == end_of_chain { none } else { some(next) }
    }
  }

  var contents = next.encode()
  for done, entry in entries {
    invariant contents.size == (done + 1) * pointer_size
    invariant every i in 1..=done { pointer_at(contents, i) == entries[i - 1] }

    contents.extend(entry.encode())
  }

  shadow.add(contents)
}

// The pointer that's at this position in a page's contents.
spec fn pointer_at(contents: [u8], index: Int) -> Pointer? {
  if index < 0 or (index + 1) * pointer_size > contents.size { return none }
  pages.decode_pointer(contents[index * pointer_size..(index + 1) * pointer_size])
}

// The page passes its checksum, and holds one or more pointers and nothing else.
spec fn is_table_page(image: Image, link: Pointer) -> Bool {
  pages.passes(image, link)
    and link.used > 0
    and link.used % pointer_size == 0
    and every i in 0..link.used / pointer_size {
      pointer_at(pages.contents_at(image, link), i) is not none
    }
}

spec fn next_link(image: Image, link: Pointer) -> Pointer? {
  next = pointer_at(pages.contents_at(image, link), 0)
  if not is_table_page(image, link) or next == end_of_chain { none } else { next }
}

spec fn entries_at(image: Image, link: Pointer) -> List<Pointer> {
  if not is_table_page(image, link) { return [] }
  range_list(1, link.used / pointer_size).map(i => {
    pointer_at(pages.contents_at(image, link), i) else end_of_chain
  })
}

// Returns none if the page is damaged.
pub fn read_page(image: Image, pointer: Pointer) -> TablePage? {
  claim (result is not none) == is_table_page(image, pointer)
  claim if result is some(page) {
    page.next == next_link(image, pointer) and page.entries == entries_at(image, pointer)
  }

  contents = try pages.fetch(image, pointer)
  if contents.is_empty() or contents.size % pointer_size != 0 { return none }

  var entries = List<Pointer>()
  for at in pointer_size..contents.size by pointer_size {
    invariant at == (entries.size + 1) * pointer_size
    invariant every i, entry in entries { pointer_at(contents, i + 1) == entry }

    prove pointer_at(contents, entries.size + 1)
      == pages.decode_pointer(contents[at..at + pointer_size])
    entries.push(try pages.decode_pointer(contents[at..at + pointer_size]))
  }

  next = try pages.decode_pointer(contents[..pointer_size])
  TablePage { next: if next == end_of_chain { none } else { next }, entries }
}

// Each page leads to the next, and none comes twice.
spec fn is_chain(image: Image, chain: [Pointer]) -> Bool {
  (every i in 1..chain.size { next_link(image, chain[i - 1]) == chain[i] })
    and chain.all_distinct(link => link)
}

// The table is the chain from `first`, up to its end, a damaged page or a loop. It has those pages'
// entries in order, and no others.
pub spec fn is_table_at(image: Image, first: Pointer, table: Table) -> Bool {
  last = table.chain[table.chain.size - 1]
  table.chain[0] == first
    and is_chain(image, table.chain)
    and (if next_link(image, last) is some(next) { table.chain.has(next) })
    and table.is_complete == (is_table_page(image, last) and next_link(image, last) is none)
    and table.entries == table.chain.flat_map(link => entries_at(image, link))
}

pub fn read(image: Image, first: Pointer) -> Table {
  claim terminates
  claim is_table_at(image, first, result)

  var chain: List<Pointer> = [first], entries = List<Pointer>(), link = first
  loop {
    decreases distinct_links + 1 - chain.size
    invariant chain.first() == first and chain.last() == link
    invariant is_chain(image, chain)
    invariant entries == chain[..chain.size - 1].flat_map(done => entries_at(image, done))

    proof a_chain_is_finite(image, chain)
    page = read_page(image, link) else break
    entries.extend(page.entries)
    link = page.next else return Table { chain, entries, is_complete: true }

    // Only a forged table can loop.
    if chain.has(link) { break }
    chain.push(link)
  }

  Table { chain, entries, is_complete: false }
}

// A link that passes is settled by its page and by how much of that it uses.
const distinct_links = (1 << 32) * (page_size + 1)

proof fn a_chain_is_finite(image: Image, chain: [Pointer]) {
  require chain.size > 0 and is_chain(image, chain)
  claim chain.size - 1 <= distinct_links

  passed = chain[..chain.size - 1]
  pigeonhole_in_range(passed, link => link.page * (page_size + 1) + link.used, 0, distinct_links)
}

// A table that `write` made reads back whole, with the entries that it was given.
pub proof fn reads_back(image: Image, first: Pointer, entries: [Pointer], table: Table) {
  require lists(image, first, entries) and is_table_at(image, first, table)
  claim table.is_complete and table.entries == entries

  rest_reads_back(image, table, 0, entries)
}

proof fn rest_reads_back(image: Image, table: Table, at: Int, entries: [Pointer]) {
  require 0 <= at < table.chain.size
  require lists(image, table.chain[at], entries) and is_table_at(image, table.chain[0], table)
  decreases entries.size
  claim table.is_complete
  claim table.chain[at..].flat_map(link => entries_at(image, link)) == entries

  if next_link(image, table.chain[at]) is some(next) {
    if at + 1 < table.chain.size {
      rest_reads_back(image, table, at + 1, entries[entries_per_page..])
    } else if table.chain.find(next) is some(earlier) {
      // It can't have looped, since there's less left to list at each page.
      rest_reads_back(image, table, earlier, entries[entries_per_page..])
    }
  }
}

// A table depends on nothing but its own pages.
pub proof fn stays_at(image: Image, after: Image, first: Pointer, table: Table) {
  require is_table_at(image, first, table)
  require every link in table.chain { pages.is_unchanged(image, after, link.page) }
  claim is_table_at(after, first, table)

  prove every link in table.chain {
    is_table_page(after, link) == is_table_page(image, link)
      and next_link(after, link) == next_link(image, link)
      and entries_at(after, link) == entries_at(image, link)
  }

  flat_map_same(
    table.chain,
    link => entries_at(image, link),
    table.chain,
    link => entries_at(after, link),
  )
}

pub proof fn is_the_only_table(image: Image, first: Pointer, table: Table, other: Table) {
  require is_table_at(image, first, table) and is_table_at(image, first, other)
  claim table == other

  prove every i in 0..min(table.chain.size, other.chain.size) { table.chain[i] == other.chain[i] }
}
