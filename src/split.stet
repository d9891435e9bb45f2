// Cuts a generation's contents into pages, and finds the pages that it can share with the one
// before.
//
// Pages needn't be full, so inserting bytes rewrites the page that they land in, and not all those
// after it. As in a B-tree, every page but the last is kept at least half full.
import ./pages { page_size }

const half_page = page_size / 2

// One page's share of the contents. `kept` is the position of an old page that has these bytes.
pub data Piece { start: Size, end: Size, kept: Size? } where start <= end <= start + page_size

// The pieces cover the bytes up to `end`, in order, with no gap or overlap.
spec fn covers(pieces: [Piece], end: Int) -> Bool {
  (every i, piece in pieces {
    piece.start == if i == 0 { 0 } else { pieces[i - 1].end }
  })
    and (every piece in pieces { piece.end <= end })
    and end == if pieces.is_empty() { 0 } else { pieces[pieces.size - 1].end }
}

spec fn keeps_only_unchanged(pieces: [Piece], old_pages: [[u8]], contents: [u8]) -> Bool {
  every piece in pieces {
    if piece.kept is some(index) {
      index < old_pages.size and contents.slice(piece.start, piece.end) == old_pages[index]
    }
  }
}

pub fn split(old_pages: [[u8]], contents: [u8]) -> List<Piece> {
  claim covers(result, contents.size)
  claim keeps_only_unchanged(result, old_pages, contents)

  growth = contents.size - old_pages.sum(page => page.size)
  var pieces = List<Piece>(), done: Size = 0, old_start = 0
  for index, page in old_pages {
    invariant done <= contents.size and covers(pieces, done)
    invariant keeps_only_unchanged(pieces, old_pages, contents)

    // A page before the edit is where it was, and a page after it has moved by the growth.
    start = if can_keep(page, old_start, contents, done) { old_start } else { old_start + growth }
    if can_keep(page, start, contents, done) {
      add_new_pieces(edit pieces, done, start)
      done = start + page.size
      pieces.push(Piece { start, end: done, kept: index })
    }

    old_start += page.size
  }

  add_new_pieces(edit pieces, done, contents.size)
  pieces
}

// An unchanged page is rewritten only if keeping it would leave a page less than half full.
fn can_keep(page: [u8], start: Int, contents: [u8], done: Size) -> Bool {
  end = start + page.size
  (start == done or start >= done + half_page)
    and (page.size >= half_page or end == contents.size)
    and contents.slice(start, end) == page
}

// Spreads the bytes evenly over as few pages as will hold them.
fn add_new_pieces(edit pieces: List<Piece>, from: Size, to: Size) {
  proved require from <= to and covers(pieces, from)
  claim covers(pieces, to)
  claim every piece in pieces { piece.kept is none or (old pieces).has(piece) }

  var start = from
  while start < to {
    left = to - start
    end = start + left.ceil_div(left.ceil_div(page_size))
    pieces.push(Piece { start, end, kept: none })
    start = end
  }
}
