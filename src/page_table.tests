import ./images
import ./shadow { Write }

fn some_entries(count: Int) -> List<Pointer> {
  List.filled_by(count, i => Pointer { page: u32(100 + i), used: i % page_size, checksum: u64(i) })
}

fn image_of(entries: [Pointer]) -> (Image, Pointer) {
  var shadow = Shadow.new(Set()), image = Image { bytes: [] }
  first = write(edit shadow, entries)
  images.apply(edit image, shadow.writes)
  (image, first)
}

test "a table of any length reads back" {
  (count, table_pages) = each((0, 1), (1, 1), (255, 1), (256, 2), (510, 2), (511, 3))
  (image, first) = image_of(some_entries(count))
  table = read(image, first)
  expect table.is_complete and table.entries == some_entries(count)
  expect table.chain.size == table_pages
}

test "a damaged table is read as far as the damage" {
  (written, first) = image_of(some_entries(600))
  chain = read(written, first).chain
  at = each(0..3)
  var image = copy written
  images.damage(edit image.bytes, chain[at].page)
  expect read(image, first)
    == Table { chain: chain[..at + 1], entries: some_entries(255 * at), is_complete: false }
}

test "any page with a good checksum can be read as a table without a panic" (contents: List<u8>) {
  var shadow = Shadow.new(Set()), image = Image { bytes: [] }
  first = shadow.add(contents.first_items(page_size))
  images.apply(edit image, shadow.writes)
  expect read(image, first).chain[0] == first
}

// Bytes that end with their own CRC all have the same CRC, so a page like this can point to itself.
fn sealed(contents: [u8]) -> List<u8> {
  var page = pages.padded(contents)
  page.truncate(page_size - 8)
  page.put_le64(pages.checksum(page))
  page
}

test "a forged table that loops is damaged, and is read only once" {
  (length, back_to) = each((1, 0), (3, 0), (3, 1), (3, 2))
  checksum = pages.checksum(sealed([]))
  chain =
    List.filled_by(length, i => Pointer { page: u32(2 + i), used: 2 * pointer_size, checksum })
  entries = some_entries(length)
  var image = Image { bytes: [] }
  for i, link in chain {
    next = chain.get(i + 1) else chain[back_to]
    bytes = sealed(next.encode() + entries[i].encode())
    images.apply(edit image, [Write { page: link.page, bytes }])
  }

  expect read(image, chain[0]) == Table { chain, entries, is_complete: false }
}

test "a table page that isn't a whole number of valid pointers is damaged" {
  good = some_entries(1)[0].encode()
  var overlong = copy good
  overlong.store_le32(4, page_size + 1)
  end = end_of_chain.encode()
  var shadow = Shadow.new(Set()), image = Image { bytes: [] }
  first = shadow.add(each<List<u8>>([], end[..15], end + [0], end + overlong, overlong + good))
  images.apply(edit image, shadow.writes)
  expect read(image, first) == Table { chain: [first], entries: [], is_complete: false }
}
