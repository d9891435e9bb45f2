const older = Header { generation: 7, table: Pointer { page: 5, used: 32, checksum: 0x1234 } }
const newer = Header { generation: 9, table: Pointer { page: 8, used: 48, checksum: 0xfedc } }

test "a header reads back" (header: Header) { expect decode(header.encode()) == header }

test "a header that's written as far as any byte is the old one, the new one or ignored" {
  before = older.encode()
  after = newer.encode()
  for cut in 0..=page_size {
    torn = concat([after[..cut], before[cut..]])
    expected: Header? = if torn == before { older } else if torn == after { newer } else { none }
    expect decode(torn) == expected
  }
}

test "a change to any byte of a header is noticed" {
  for at in 0..page_size {
    var page = newer.encode()
    page[at] ^= 1
    expect decode(page) is none
  }
}

test "a blank page isn't a header" { expect decode(pages.padded([])) is none }

test "a header of another version is ignored, though it matches its checksum" {
  var page = newer.encode()
  page[15] = '2'
  page.store_le64(0, pages.checksum(page[8..]))
  expect decode(page) is none
}
