// The page table, which lists a generation's data pages in order. It's a chain of pages. Each holds
// a pointer to the next, or zeros if it's the last, and then its entries.
import ./pages { Pointer, page_size, pointer_size }
import ./shadow { Shadow }

const entries_per_page = page_size / pointer_size - 1
const end_of_chain = Pointer { page: 0, used: 0, checksum: 0 }

pub data TablePage { next: Pointer?, entries: List<Pointer> }

// As much of a table as can be read. If it isn't complete, the last page of `chain` is at fault.
pub data Table { chain: List<Pointer>, entries: List<Pointer>, is_complete: Bool }
  where chain.size > 0

// Returns the pointer to the table's first page.
pub fn write(edit shadow: Shadow, entries: [Pointer]) -> Pointer {
  claim identical(shadow.reserved, old shadow.reserved)

  // A page holds the checksum of the next one, so the chain is built from its end.
  var next = end_of_chain
  for index in reverse 0..max(entries.size.ceil_div(entries_per_page), 1) {
    var contents = next.encode()
    for entry in entries[index * entries_per_page..].first_items(entries_per_page) {
      contents.extend(entry.encode())
    }

    next = shadow.add(contents)
  }

  next
}

// Returns none if the page is damaged.
pub fn read_page(image: [u8], pointer: Pointer) -> TablePage? {
  claim if result is not none { pages.passes(image, pointer) }

  contents = try pages.fetch(image, pointer)
  if contents.is_empty() or contents.size % pointer_size != 0 { return none }

  var entries = List<Pointer>()
  for at in pointer_size..contents.size by pointer_size {
    entries.push(try pages.decode_pointer(contents[at..at + pointer_size]))
  }

  next = try pages.decode_pointer(contents[..pointer_size])
  TablePage { next: if next == end_of_chain { none } else { next }, entries }
}

pub fn read(image: [u8], first: Pointer) -> Table {
  claim result.chain[0] == first

  // Nothing that the table reaches is left out, even if it's damaged further on.
  claim every link in result.chain {
    if read_page(image, link) is some(page) {
      (every entry in page.entries { result.entries.has(entry) })
        and (if page.next is some(next) { result.chain.has(next) })
    }
  }

  claim if result.is_complete {
    every link in result.chain { pages.passes(image, link) }
  }

  var chain: List<Pointer> = [first], entries = List<Pointer>(), link = first
  loop {
    invariant chain.first() == first and chain.last() == link
    invariant every done in chain[..chain.size - 1] {
      pages.passes(image, done)
        and read_page(image, done) is some(seen)
        and (every entry in seen.entries { entries.has(entry) })
        and (if seen.next is some(next) { chain.has(next) })
    }

    page = read_page(image, link) else break
    entries.extend(page.entries)
    link = page.next else return Table { chain, entries, is_complete: true }

    // Only a forged table can loop.
    if chain.has(link) { break }
    chain.push(link)
  }

  Table { chain, entries, is_complete: false }
}
