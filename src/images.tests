// Helpers for tests that work on a file's image in memory.
import random
import ./pages { page_size }
import ./shadow { Write }

pub fn noise(size: Int, seed: Int) -> List<u8> {
  var rng = random.new(seed)
  List.filled_by(size, _ => u8(rng.below(256)))
}

pub fn apply(edit image: List<u8>, writes: [Write]) {
  for write in writes {
    start = Int(write.page) * page_size
    if image.size < start + page_size { image.grow_to(start + page_size, 0) }
    image[start..start + page_size].copy_from(write.bytes)
  }
}

pub fn damage(edit image: List<u8>, page: u32) { image[Int(page) * page_size + 9] ^= 0x40 }
