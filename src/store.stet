// The storage engine's file. It holds one string of bytes, whose meaning is the caller's business.
import io
import ./commit
import ./locking { was_named_when_locked }
import ./pages { Image, header_pages, page_size }
import ./plan
import ./reading { image_of }
import ./recovery { Recovered }
import ./waiting { Waiter }
import ./writer { Writer }

// The file as it was at one moment. Opening verifies every page, so all of them are in memory.
pub type Snapshot { pub readonly image: Image, pub readonly recovered: Recovered }
  claim @recovered.is_from(@image)

// A page that couldn't be read counts as damaged.
pub fn Snapshot.of(take image: Image) -> Snapshot {
  claim if succeeds { result.image == old image }

  recovered = recovery.recover(image)
  Snapshot { image, recovered }
}

pub fn Snapshot.contents(self) -> List<u8> {
  claim result == @recovered.current.contents(@image)

  @recovered.current.read_contents(@image)
}

// Returns none unless the generation that isn't current passes too.
pub fn Snapshot.other_contents(self) -> List<u8>? {
  claim (result is not none) == @recovered.is_sound()
  claim if result is some(contents) {
    @recovered.other is some(other) and contents == other.contents(@image)
  }

  other = try @recovered.other
  if not other.is_intact() { return none }
  other.read_contents(@image)
}

// The file appears whole or not at all, and never replaces another.
pub fn create(path: Path, contents: [u8]) {
  claim never uses files except [io.save_new]
  claim if succeeds {
    io.save_new(path, plan.first_image(contents).bytes, _) returned _
  }

  image = plan.first_image(contents)
  var waiter = Waiter.new()
  waiter.wait_for(wait => io.save_new(path, image.bytes, wait))
}

// It waits for an edit that's under way, whose header may yet be taken back.
pub fn read_image(path: Path) -> Image {
  claim never uses files except [files.read, io.File.lock]
  claim before io.File.read_exact(file, _, _) { io.File.lock(file, _, _) returned _ }
  claim before io.File.read_exact(file, _, _) { was_named_when_locked(path, file) }
  claim if succeeds { image_of.calls.size == 1 and image_of returned result }

  image_of(locking.open_locked(path, is_shared: true, () => io.open(path), file => some(file)))
}

// The right to make one commit. It holds the file's lock, so its snapshot stays current.
pub type Editor { writer: Writer, pub readonly snapshot: Snapshot }
  claim @snapshot.image.unreadable.is_empty()

// An edit doesn't take these for damage. The error may pass, and an edit after a needless fallback
// would discard a confirmed one.
pub data Unreadable { pages: List<Int> }

pub fn open_to_edit(path: Path) -> Editor {
  claim never uses files except [files.read, io.File.lock, io.open_to_write, writer.close_quietly]
  claim before io.File.lock(_, _, is_shared) { not is_shared }
  claim before io.File.read_exact(file, _, _) { io.File.lock(file, _, _) returned _ }
  claim before io.File.read_exact(file, _, _) { was_named_when_locked(path, file) }
  claim if succeeds {
    image_of(result.writer.locked) returned result.snapshot.image
  }

  claim if succeeds {
    writer.open_syncer(path, result.writer.locked) returned some(result.writer.syncer)
  }

  claim if succeeds { io.File.read_exact never failed }
  claim every image_of(_) returned image {
    image.unreadable.is_empty() or fails Unreadable { pages: image.unreadable }
  }

  writer = locking.open_locked(
    path,
    is_shared: false,
    () => io.open_to_write(path, create: false),
    file => Writer.open(path, file),
  )

  image = image_of(writer.locked)
  if not image.unreadable.is_empty() { fail Unreadable { pages: image.unreadable } }
  Editor { writer, snapshot: Snapshot.of(image) }
}

// The header that isn't current, or a page that neither header reaches.
spec fn may_overwrite(recovered: Recovered, page: Int) -> Bool {
  if page < header_pages {
    page != recovered.current.slot.page
  } else {
    not plan.is_reached(recovered, page)
  }
}

spec fn may_cut_to(recovered: Recovered, size: Int) -> Bool {
  size >= header_pages * page_size and every page: u32 {
    if plan.is_reached(recovered, page) { (page + 1) * page_size <= size }
  }
}

// Makes `contents` the next generation, and returns its number once it's on the disk.
pub fn Editor.commit(take self, contents: [u8]) -> u64 {
  spec found = old @snapshot
  claim never uses files except [commit.carry_out, writer.close_quietly]

  // It carries out one plan, which is for these contents on top of this snapshot.
  claim plan.next_generation.calls.size <= 1 and commit.carry_out.calls.size <= 1
  claim before commit.carry_out(show, image, next) {
    identical(show, old @writer)
      and image == found.image
      and plan.next_generation(image, found.recovered, contents) returned next
  }

  claim if succeeds {
    any commit.carry_out(_, _, next) returned _ { result == next.header.generation }
  }

  claim if fails commit.Failure.not_saved(_) { commit.carry_out failed commit.Failure.not_saved(_) }

  // Nothing that's still needed is overwritten or cut off.
  claim before Writer.write_durably(_, writes) {
    every write in writes { may_overwrite(found.recovered, write.page) }
  }

  claim before io.File.resize(_, size) { may_cut_to(found.recovered, size) }

  // However it ends, the file is closed, and its lock is held until nothing is left to change.
  claim writer.close_quietly((old @writer).locked) called
  claim before Writer.write_durably(_, _) { not writer.close_quietly called }
  claim before io.File.resize(_, _) { not writer.close_quietly called }

  generation = {
    next = plan.next_generation(@snapshot.image, @snapshot.recovered, contents)
    commit.carry_out(edit @writer, @snapshot.image, next)
    next.header.generation
  } catch e {
    (take @writer).close()
    fail e
  }

  (take @writer).close()
  generation
}
