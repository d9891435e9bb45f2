// The twin headers. Each fills a page:
//
//     0   checksum of the rest of the page
//     8   the mark "CUESTAK1", whose last character is the format's version
//     16  generation
//     24  pointer to the page table
//     40  padding
import ./pages { Image, Pointer, page_size, pointer_size }

const mark = "CUESTAK1"

pub table Slot | page: u32 | letter: Str {
  a            | 0         | "A"
  b            | 1         | "B"
}

pub fn Slot.other(self) -> Slot {
  if self is :a { :b } else { :a }
}

pub data Header { generation: u64, table: Pointer }

pub fn Header.encode(self) -> List<u8> {
  claim result.size == page_size and decode(result) == self

  var fields = copy mark.bytes
  fields.put_le64(@generation)
  fields.extend(@table.encode())
  fields.grow_to(page_size - 8, 0)

  var page = List<u8>()
  page.put_le64(pages.checksum(fields))
  page.extend(fields)
  page
}

// Returns none if the page is half-written, damaged or not a header at all.
pub fn decode(page: [u8]) -> Header? {
  require page.size == page_size
  claim if result is not none { page.load_le64(0) == pages.checksum(page[8..]) }

  fields = page[8..]
  if page.load_le64(0) != pages.checksum(fields) or not fields.starts_with(mark) { return none }
  table = try pages.decode_pointer(fields[16..16 + pointer_size])
  Header { generation: fields.load_le64(8), table }
}

pub fn read(image: Image, slot: Slot) -> Header? {
  claim if pages.is_there(image, slot.page) {
    result == decode(image.bytes[slot.page * page_size..(slot.page + 1) * page_size])
  } else {
    result is none
  }

  decode(try pages.page_at(image, slot.page))
}
