// Fixed-size pages, and the pointers that find and verify them.
import crc

// This is the usual size of a disk's block, so a torn write of one page can't harm another.
pub const page_size = 4096

// The headers are pages 0 and 1.
pub const header_pages = 2

pub const pointer_size = 16

// All of a file's bytes, and the pages that the disk wouldn't read, in rising order. What `bytes`
// has for one of those means nothing, even if it matches a checksum.
pub data Image { bytes: List<u8>, unreadable: List<Int> = [] }

// Each byte that could be read is the one that's at that place in `contents`.
pub spec fn Image.agrees_with(self, contents: [u8]) -> Bool {
  @bytes.size <= contents.size and every at in 0..@bytes.size {
    @unreadable.has(at / page_size) or @bytes[at] == contents[at]
  }
}

// A page's checksum is kept in its pointer and not in the page itself. So a page that's whole but
// stale, because a write was lost or went to the wrong place, fails just as a damaged one does.
pub data Pointer {
  page: u32,
  used: Used,     // the rest of the page is padding
  checksum: u64,  // of the whole page
}

pub type Used = Int where 0 <= it <= page_size

pub fn checksum(bytes: [u8]) -> u64 { crc.crc64(0, bytes) }

// The page could be read, and the file doesn't end before it does.
pub spec fn is_there(image: Image, page: u32) -> Bool {
  (page + 1) * page_size <= image.bytes.size and not image.unreadable.has(Int(page))
}

// Returns none unless the page is all there.
pub fn page_at(image: Image, page: u32) -> [u8]? {
  if image.unreadable.has(Int(page)) { return none }
  start = Int(page) * page_size
  image.bytes.slice(start, start + page_size)
}

// The page is all there, and has just these bytes.
pub spec fn has_page(image: Image, page: u32, bytes: [u8]) -> Bool {
  is_there(image, page) and image.bytes[page * page_size..(page + 1) * page_size] == bytes
}

// The page is as it was, or is missing from both images.
pub spec fn is_unchanged(before: Image, after: Image, page: u32) -> Bool {
  (start, end) = (page * page_size, (page + 1) * page_size)
  if is_there(before, page) {
    has_page(after, page, before.bytes[start..end])
  } else {
    not is_there(after, page)
  }
}

pub fn padded(contents: [u8]) -> List<u8> {
  require contents.size <= page_size
  claim result.size == page_size and result[..contents.size] == contents

  var page = copy contents
  page.grow_to(page_size, 0)
  page
}

// The pointer's page is all there, and matches its checksum.
pub spec fn passes(image: Image, pointer: Pointer) -> Bool {
  pointer.page >= header_pages
    and is_there(image, pointer.page)
    and crc.crc64_of(0, image.bytes[pointer.page * page_size..(pointer.page + 1) * page_size])
      == pointer.checksum
}

// What the pointer's page holds, without its padding.
pub spec fn contents_at(image: Image, pointer: Pointer) -> [u8] {
  start = pointer.page * page_size
  if is_there(image, pointer.page) { image.bytes[start..start + pointer.used] } else { [] }
}

// What those pages hold, end to end.
pub spec fn contents_of(image: Image, pointers: [Pointer]) -> [u8] {
  pointers.flat_map(pointer => contents_at(image, pointer))
}

pub spec fn holds(image: Image, pointer: Pointer, contents: [u8]) -> Bool {
  passes(image, pointer) and contents_at(image, pointer) == contents
}

// Returns the page's contents without its padding, or none if it's damaged.
pub fn fetch(image: Image, pointer: Pointer) -> [u8]? {
  claim (result is not none) == passes(image, pointer)
  claim if result is some(contents) { contents == contents_at(image, pointer) }

  if pointer.page < header_pages { return none }
  page = try page_at(image, pointer.page)
  if checksum(page) != pointer.checksum { return none }
  page[..pointer.used]
}

pub proof fn a_changed_byte_is_caught(image: Image, pointer: Pointer, at: Int, byte: u8) {
  require passes(image, pointer)
  require pointer.page * page_size <= at < (pointer.page + 1) * page_size
    and image.bytes[at] != byte
  claim every changed: Image {
    if changed.bytes == image.bytes.with_item_at(at, byte) { not passes(changed, pointer) }
  }

  start = pointer.page * page_size
  page = image.bytes[start..start + page_size]
  crc.crc64_shows_change(0, page, at - start, byte)
}

pub fn Pointer.encode(self) -> List<u8> {
  claim result.size == pointer_size and decode_pointer(result) == self

  var bytes = List<u8>()
  bytes.put_le32(@page)
  bytes.put_le32(u32(@used))
  bytes.put_le64(@checksum)
  bytes
}

pub fn decode_pointer(bytes: [u8]) -> Pointer? {
  require bytes.size == pointer_size

  used = try Used.of(Int(bytes.load_le32(4)))
  Pointer { page: bytes.load_le32(0), used, checksum: bytes.load_le64(8) }
}
