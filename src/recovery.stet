// Decides which generation to open. It only reads: a file needs no repair after a crash.
import ./header { Header, Slot }
import ./page_table { Table }
import ./pages { Image, Pointer }

// What one readable header leads to. `damaged_page` is the first page that doesn't verify.
pub data Generation { slot: Slot, header: Header, table: Table, damaged_page: u32? }

// `other` is none if its header is half-written or damaged.
pub data Recovered { current: Generation, other: Generation? }

pub data NothingVerifies { a: Generation?, b: Generation? }

pub fn Generation.number(self) -> u64 { @header.generation }

pub fn Generation.is_intact(self) -> Bool { @damaged_page is none }

// The generation is what its slot's header leads to in this image.
pub spec fn Generation.is_in(self, image: Image) -> Bool {
  header.read(image, @slot) == @header
    and page_table.is_table_at(image, @header.table, @table)
    and @is_intact()
      == (@table.is_complete and every entry in @table.entries { pages.passes(image, entry) })
}

pub spec fn Generation.contents(self, image: Image) -> [u8] {
  pages.contents_of(image, @table.entries)
}

// Both headers are accounted for, and the current generation is the newest that verifies. A wins a
// tie.
pub spec fn Recovered.is_from(self, image: Image) -> Bool {
  @current.is_in(image) and @current.is_intact() and match @other {
    some(other) => other.slot == @current.slot.other()
      and other.is_in(image)
      and (if other.is_intact() { other.number() <= @current.number() })
      and (if other.is_intact() and other.number() == @current.number() { @current.slot is :a })
    none => header.read(image, @current.slot.other()) is none
  }
}

// Returns none if the slot's header can't be read.
pub fn examine(image: Image, slot: Slot) -> Generation? {
  claim (result is none) == (header.read(image, slot) is none)
  claim if result is some(found) {
    found.slot == slot
      and header.read(image, slot) == found.header
      and found.table == page_table.read(image, found.header.table)
  }

  claim if result is some(found) { found.is_in(image) }

  found = try header.read(image, slot)
  table = page_table.read(image, found.table)
  Generation { slot, header: found, table, damaged_page: first_damaged_page(image, table) }
}

fn first_damaged_page(image: Image, table: Table) -> u32? {
  if not table.is_complete { return table.chain[table.chain.size - 1].page }
  table.entries.first_where(entry => pages.fetch(image, entry) is none)?.page
}

pub fn recover(image: Image) -> Recovered fails NothingVerifies {
  // Whatever the file holds, it's either opened or refused.
  claim terminates
  claim never panics

  // What's opened verifies.
  claim if succeeds {
    result.is_from(image)
      and examine(image, result.current.slot) == result.current
      and examine(image, result.current.slot.other()) == result.other
  }

  // If any generation verifies, the file opens, at that generation or a newer one.
  claim every slot: Slot {
    if examine(image, slot) is some(found) and found.is_intact() {
      succeeds and result.current.number() >= found.number()
    }
  }

  // A newer generation is never passed over in silence, and a sound file raises no alarm.
  claim if succeeds {
    result.fell_back() == any slot: Slot {
      header.read(image, slot) is not some(found) or found.generation > result.current.number()
    }
  }

  a = examine(image, :a)
  b = examine(image, :b)
  if a is some(current) and is_preferred(current, b) { return Recovered { current, other: b } }
  if b is some(current) and current.is_intact() { return Recovered { current, other: a } }
  fail NothingVerifies { a, b }
}

fn is_preferred(candidate: Generation, rival: Generation?) -> Bool {
  if not candidate.is_intact() { return false }
  other = rival else return true
  not other.is_intact() or candidate.number() >= other.number()
}

// An unreadable header counts, since there's no telling whether it was the newer one.
pub fn Recovered.fell_back(self) -> Bool {
  other = @other else return true
  other.number() > @current.number()
}

// Both generations verify, so there's one to fall back on.
pub fn Recovered.is_sound(self) -> Bool { @other is some(other) and other.is_intact() }

// Returns what each of the generation's data pages holds.
pub fn Generation.data_pages(self, image: Image) -> List<[u8]> {
  proved require @is_in(image) and @is_intact()
  claim never panics
  claim result.size == @table.entries.size
  claim every i, entry in @table.entries { pages.holds(image, entry, result[i]) }

  @table.entries.map(entry => pages.fetch(image, entry) else panic("the page has verified"))
}

pub fn Generation.read_contents(self, image: Image) -> List<u8> {
  proved require @is_in(image) and @is_intact()
  claim result == @contents(image)

  data_pages = @data_pages(image)
  proof joins_in_order(image, @table.entries, data_pages)
  concat(data_pages)
}

proof fn joins_in_order(image: Image, entries: [Pointer], parts: [[u8]]) {
  require parts.size == entries.size
  require every i, entry in entries { pages.contents_at(image, entry) == parts[i] }
  decreases parts.size
  claim joined_end_to_end(parts) == pages.contents_of(image, entries)

  if parts.size > 0 {
    joins_in_order(image, entries[..parts.size - 1], parts[..parts.size - 1])
  }
}
