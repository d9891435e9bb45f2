import ./images { noise }

fn resplit(before: [u8], layout: [Piece], after: [u8]) -> List<Piece> {
  split(layout.map(piece => before[piece.start..piece.end]), after)
}

fn new_pages(pieces: [Piece]) -> Int { pieces.count(piece => piece.kept is none) }

test "new contents are spread evenly over as few pages as will hold them" {
  (size, sizes) = each<(Int, List<Int>)>((0, []), (1, [1]), (4096, [4096]), (4097, [2049, 2048]))
  expect split([], noise(size, 1)).map(piece => piece.end - piece.start) == sizes
}

test "unchanged contents need no new page" {
  contents = noise(each(10, 50_000), 1)
  expect new_pages(resplit(contents, split([], contents), contents)) == 0
}

test "pages between two changes are shared" {
  before = noise(10 * page_size, 1)
  var after = concat([before[..30_000], "more", before[30_000..]])
  after[0] ^= 1
  expect resplit(before, split([], before), after).map(piece => piece.kept)
    == [none, 1, 2, 3, 4, 5, 6, none, none, 8, 9]
}

type Amount = Int where 0 <= it <= 9000
data Splice { at: u16, removed: Amount, inserted: Amount }

test "each edit writes only the pages near it, and pages stay half full" (splices: List<Splice>) {
  var contents = noise(30_000, 0), layout = split([], contents)
  for index, splice in splices {
    at = Int(splice.at) % (contents.size + 1)
    rest = min(at + splice.removed, contents.size)
    edited = concat([contents[..at], noise(splice.inserted, index + 1), contents[rest..]])
    layout = resplit(contents, layout, edited)
    contents = edited

    expect concat(layout.map(piece => contents[piece.start..piece.end])) == contents
    expect new_pages(layout) <= splice.inserted.ceil_div(page_size) + 2
    expect layout.all(piece => piece.end - piece.start >= 2048 or piece.end == contents.size)
  }
}
