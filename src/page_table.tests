import ./images

fn some_entries(count: Int) -> List<Pointer> {
  List.filled_by(count, i => Pointer { page: u32(100 + i), used: i % page_size, checksum: u64(i) })
}

fn image_of(entries: [Pointer]) -> (List<u8>, Pointer) {
  var shadow = Shadow.new(Set()), image = List<u8>()
  first = write(edit shadow, entries)
  images.apply(edit image, shadow.writes)
  (image, first)
}

test "a table of any length reads back" {
  (count, table_pages) = each((0, 1), (1, 1), (255, 1), (256, 2), (510, 2), (511, 3))
  (image, first) = image_of(some_entries(count))
  table = read(image, first)
  expect table.is_complete and table.entries == some_entries(count)
  expect table.chain.size == table_pages
}

test "a damaged table is read as far as the damage" {
  (written, first) = image_of(some_entries(600))
  chain = read(written, first).chain
  at = each(0..3)
  var image = copy written
  images.damage(edit image, chain[at].page)
  expect read(image, first)
    == Table { chain: chain[..at + 1], entries: some_entries(255 * at), is_complete: false }
}

test "any page with a good checksum can be read as a table without a panic" (contents: List<u8>) {
  var shadow = Shadow.new(Set()), image = List<u8>()
  first = shadow.add(contents.first_items(page_size))
  images.apply(edit image, shadow.writes)
  expect read(image, first).chain[0] == first
}
