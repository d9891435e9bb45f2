// Helpers for tests that work on a file's image in memory.
import random
import ./pages { Image, page_size }
import ./plan { Plan }
import ./shadow { Write }
import ./store { Snapshot }

pub fn noise(size: Int, seed: Int) -> List<u8> {
  var rng = random.new(seed)
  List.filled_by(size, _ => u8(rng.below(256)))
}

pub fn apply(edit image: Image, writes: [Write]) {
  for write in writes {
    start = Int(write.page) * page_size
    if image.bytes.size < start + page_size { image.bytes.grow_to(start + page_size, 0) }
    image.bytes[start..start + page_size].copy_from(write.bytes)
  }
}

// Does all that a commit does to the file before it writes its pages.
pub fn begin_commit(edit image: Image, next: Plan) {
  image.bytes.truncate(next.used_pages * page_size)
  if next.tombstone is some(tombstone) {
    apply(edit image, [Write { page: next.slot.page, bytes: tombstone.encode() }])
  }
}

// Does all that a commit does to the file.
pub fn commit(edit image: Image, next: Plan) {
  begin_commit(edit image, next)
  apply(edit image, next.writes)
  apply(edit image, [Write { page: next.slot.page, bytes: next.header.encode() }])
}

pub fn damage(edit bytes: [u8], page: u32) { bytes[Int(page) * page_size + 9] ^= 0x40 }

// What opening the image finds, as text.
pub fn outcome(image: Image) -> Text {
  found = Snapshot.of(image) catch _ { return "refused" }
  contents = found.contents().utf8_lossy()
  if found.recovered.fell_back() { "{contents}, fell back" } else { contents }
}
