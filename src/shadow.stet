// The pages that an edit will write, each in space that nothing else uses.
import ./pages { Image, Pointer, header_pages, page_size }

pub data Write { page: u32, bytes: List<u8> } where bytes.size == page_size

pub spec fn are_written(image: Image, writes: [Write]) -> Bool {
  every write in writes { pages.has_page(image, write.page, write.bytes) }
}

pub type Shadow {
  pub readonly reserved: Set<u32>,
  pub readonly writes: List<Write> = [],
  next_page: u32 = header_pages,
}
  claim @next_page >= header_pages
  // No write lands on a header, a reserved page or another write.
  claim every write in @writes {
    header_pages <= write.page < @next_page and not @reserved.has(write.page)
  }
  claim every i in 1..@writes.size { @writes[i - 1].page < @writes[i].page }
  // A new file has no gaps.
  claim if @reserved.is_empty() {
    @next_page == header_pages + @writes.size
      and every i, write in @writes { write.page == header_pages + i }
  }

pub fn Shadow.new(take reserved: Set<u32>) -> Shadow {
  claim result.reserved == old reserved and result.writes.is_empty()

  Shadow { reserved }
}

// Takes the lowest free page, so that the file grows only when it has no unused space.
pub fn Shadow.add(edit self, contents: [u8]) -> Pointer {
  require contents.size <= page_size
  claim identical(@reserved, old @reserved)
  claim not @reserved.has(result.page)

  // Once the writes are made, the pointer leads to the contents, and earlier pointers still work.
  claim every image: Image {
    if are_written(image, @writes) {
      pages.holds(image, result, contents) and are_written(image, old @writes)
    }
  }

  var page = @next_page
  while @reserved.has(page) { page += 1 }
  @next_page = page + 1

  bytes = pages.padded(contents)
  pointer = Pointer { page, used: contents.size, checksum: pages.checksum(bytes) }
  @writes.push(Write { page, bytes })
  pointer
}
