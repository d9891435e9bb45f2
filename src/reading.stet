// Reads an open file into memory, past any bad sectors.
import io
import ./pages { Image, page_size }

// Each page is read by itself, and only once. A longer read wouldn't say which page had failed, and
// a second try could hide an error that passes.
pub fn image_of(file: io.File) -> Image {
  claim never uses files except [io.File.stat, io.File.size, io.File.read_exact]

  // The pages that are listed are just those whose reads failed.
  claim if succeeds {
    (every io.File.read_exact(_, at, _) failed _ { result.unreadable.has(at / page_size) })
      and every page in result.unreadable {
        any io.File.read_exact(_, at, _) failed _ { at == page * page_size }
      }
  }

  claim if succeeds { result.unreadable.is_sorted() }

  // All the rest is what the file holds.
  claim every contents: List<u8> {
    if succeeds and io.holds(file.name, contents) {
      result.agrees_with(contents) and result.bytes.size == contents.size
    }
  }

  kind = file.stat().kind
  if kind is not :file {
    fail file.error(if kind is :folder { :is_folder } else { :not_file })
  }

  size = file.size()
  var image = Image { bytes: [] }
  image.bytes.reserve(size)
  for page in 0..size.ceil_div(page_size) {
    invariant image.bytes.size == min(page * page_size, size)
    invariant every contents: List<u8> {
      if io.holds(file.name, contents) { image.agrees_with(contents) }
    }

    at = page * page_size
    length = min(page_size, size - at)
    found = file.read_exact(at, length) catch _ {
      image.unreadable.push(page)
      image.bytes.grow_by(length, 0)
      continue
    }

    bytes = found else break  // A program that didn't take the lock has cut the file short.
    image.bytes.extend(bytes)
  }

  image
}
