fn image_with(page: [u8]) -> Image { Image { bytes: concat([padded([]), padded([]), page]) } }

test "a page is fetched only if it's all there and matches its pointer" {
  page = padded("look")
  pointer = Pointer { page: 2, used: 4, checksum: checksum(page) }
  image = image_with(page)
  expect fetch(image, pointer) == "look".bytes
  expect fetch(image_with(page[..page_size - 1]), pointer) is none
  expect fetch(Image { ..image, unreadable: [2] }, pointer) is none
  expect fetch(Image { ..image, unreadable: [0, 1, 3] }, pointer) == "look".bytes
  expect fetch(image_with(padded("stale")), pointer) is none
  expect fetch(image, Pointer { ..pointer, page: u32.max_value() }) is none
}

test "a header's page can't be fetched as data" {
  blank = padded([])
  pointer = Pointer { page: each(0, 1), used: 0, checksum: checksum(blank) }
  expect fetch(image_with(blank), pointer) is none
}

test "a pointer can't use more than a page" {
  var bytes = Pointer { page: 2, used: page_size, checksum: 0 }.encode()
  bytes.store_le32(4, page_size + 1)
  expect decode_pointer(bytes) is none
}

// This is the standard check value. Any other checksum would refuse every file that's been saved.
test "the checksum is CRC-64/XZ" { expect checksum("123456789") == 0x995d_c9bb_df19_39fa }
