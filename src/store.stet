// The storage engine's file. It holds one string of bytes, whose meaning is the caller's business.
import io
import ./header { Header, Slot }
import ./locking { was_named_when_locked }
import ./pages { Image, header_pages, page_size }
import ./plan
import ./reading { image_of }
import ./recovery { Recovered }
import ./shadow { Write }
import ./waiting { Waiter }
import ./writer { Writer }

// The file as it was at one moment. Opening verifies every page, so all of them are in memory.
pub type Snapshot { pub readonly image: Image, pub readonly recovered: Recovered }
  claim @recovered.is_from(@image)

// A page that couldn't be read counts as damaged.
pub fn Snapshot.of(take image: Image) -> Snapshot {
  claim if succeeds { result.image == old image }

  recovered = recovery.recover(image)
  Snapshot { image, recovered }
}

pub fn Snapshot.contents(self) -> List<u8> {
  claim result == @recovered.current.contents(@image)

  @recovered.current.read_contents(@image)
}

// Returns none unless the generation that isn't current passes too.
pub fn Snapshot.other_contents(self) -> List<u8>? {
  claim (result is not none) == @recovered.is_sound()
  claim if result is some(contents) {
    @recovered.other is some(other) and contents == other.contents(@image)
  }

  other = try @recovered.other
  if not other.is_intact() { return none }
  other.read_contents(@image)
}

// The file appears whole or not at all, and never replaces another.
pub fn create(path: Path, contents: [u8]) {
  claim never uses files except [io.save_new]
  claim if succeeds {
    io.save_new(path, plan.first_image(contents).bytes, _) returned _
  }

  image = plan.first_image(contents)
  var waiter = Waiter.new()
  waiter.wait_for(wait => io.save_new(path, image.bytes, wait))
}

// It waits for an edit that's under way, whose header may yet be taken back.
pub fn read_image(path: Path) -> Image {
  claim never uses files except [files.read, io.File.lock]
  claim before io.File.read_exact(file, _, _) { io.File.lock(file, _, _) returned _ }
  claim before io.File.read_exact(file, _, _) { was_named_when_locked(path, file) }
  claim if succeeds { image_of.calls.size == 1 and image_of returned result }

  image_of(locking.open_locked(path, is_shared: true, () => io.open(path), file => some(file)))
}

// The right to make one commit. It holds the file's lock, so its snapshot stays current.
pub type Editor { writer: Writer, pub readonly snapshot: Snapshot }
  claim @snapshot.image.unreadable.is_empty()

// An edit doesn't take these for damage. The error may pass, and an edit after a needless fallback
// would discard a confirmed one.
pub data Unreadable { pages: List<Int> }

pub type CommitFailure =
  | not_saved(io.Error)
  | unconfirmed(io.Error)  // the new header may or may not have been saved

pub fn open_to_edit(path: Path) -> Editor {
  claim never uses files except [files.read, io.File.lock, io.open_to_write, writer.close_quietly]
  claim before io.File.lock(_, _, is_shared) { not is_shared }
  claim before io.File.read_exact(file, _, _) { io.File.lock(file, _, _) returned _ }
  claim before io.File.read_exact(file, _, _) { was_named_when_locked(path, file) }
  claim if succeeds {
    image_of(result.writer.locked) returned result.snapshot.image
  }

  claim if succeeds {
    writer.open_syncer(path, result.writer.locked) returned some(result.writer.syncer)
  }

  claim if succeeds { io.File.read_exact never failed }
  claim every image_of(_) returned image {
    image.unreadable.is_empty() or fails Unreadable { pages: image.unreadable }
  }

  writer = locking.open_locked(
    path,
    is_shared: false,
    () => io.open_to_write(path, create: false),
    file => Writer.open(path, file),
  )

  image = image_of(writer.locked)
  if not image.unreadable.is_empty() { fail Unreadable { pages: image.unreadable } }
  Editor { writer, snapshot: Snapshot.of(image) }
}

// The header that isn't current, or a page that neither header reaches.
spec fn may_overwrite(recovered: Recovered, page: Int) -> Bool {
  if page < header_pages {
    page != recovered.current.slot.page
  } else {
    not plan.is_reached(recovered, page)
  }
}

// Makes `contents` the next generation, and returns its number once it's on the disk.
pub fn Editor.commit(take self, contents: [u8]) -> u64 {
  spec recovered = (old @snapshot).recovered
  claim never uses files except [
    files.read,
    Writer.write_durably,
    io.File.resize,
    io.File.sync,
    io.sync_parent,
    writer.close_quietly,
  ]
  claim before Writer.write_durably(_, writes) {
    every write in writes { may_overwrite(recovered, write.page) }
  }

  claim before io.File.resize(_, size) {
    size >= header_pages * page_size and every page: u32 {
      if plan.is_reached(recovered, page) { (page + 1) * page_size <= size }
    }
  }

  // There's one plan, which is for these contents on top of this snapshot.
  claim plan.next_generation.calls.size <= 1
  claim before plan.next_generation(image, base, planned) {
    image == (old @snapshot).image and base == recovered and planned == contents
  }

  // The file is cut back as planned, and only before anything is written.
  claim before io.File.resize(file, size) {
    identical(file, (old @writer).locked)
      and not Writer.write_durably called
      and any plan.next_generation(_, _, _) returned next { size == next.used_pages * page_size }
  }

  // What earlier runs left is on the disk first, and all that's written is the plan or a header.
  claim before Writer.write_durably(_, writes) {
    io.File.sync((old @writer).syncer) returned _
      and io.sync_parent((old @writer).path) returned _
      and any plan.next_generation(_, _, _) returned next {
        writes == next.writes or (writes is [only] and only.page == next.slot.page)
      }
  }

  // It writes through the locked handle, and syncs that same file through one that can't write.
  claim before Writer.write_durably(used, _) { writer.has_same_file(old @writer, used) }

  // If there's a tombstone, it's on the disk before any page is written.
  claim before write_tombstone(_, slot, tombstone) {
    not Writer.write_durably called and any plan.next_generation(_, _, _) returned next {
      slot == next.slot and next.tombstone == tombstone
    }
  }

  claim before Writer.write_durably(_, writes) {
    any plan.next_generation(_, _, _) returned next {
      write_tombstone returned _ or match next.tombstone {
        some(tombstone) => writes == [Write { page: next.slot.page, bytes: tombstone.encode() }]
        none => true
      }
    }
  }

  // The pages are on the disk before the header is written, and the header is before this returns.
  claim before write_header(_, _, _) {
    any plan.next_generation(_, _, _) returned next {
      Writer.write_durably(_, next.writes) returned _
    }
  }

  claim if succeeds {
    any plan.next_generation(_, _, _) returned next {
      Writer.write_durably.calls.size == (if next.tombstone is none { 2 } else { 3 })
        and write_header(_, next.slot, next.header.encode()) returned _
        and result == next.header.generation
    }
  }

  // The header is the new one, or else the one that it replaced, which is being put back.
  claim before write_header(_, slot, bytes) {
    any plan.next_generation(_, _, _) returned next {
      slot == next.slot
        and if write_header called {
          match next.tombstone {
            some(tombstone) => bytes == tombstone.encode()
            none => pages.has_page((old @snapshot).image, slot.page, bytes)
          }
        } else {
          bytes == next.header.encode()
        }
    }
  }

  // An edit is only said not to be saved if its header was never written, or has been put back.
  claim if fails CommitFailure.not_saved(_) {
    write_header never called or (write_header.calls.size == 2 and last write_header returned _)
  }

  // However it ends, the file is closed, and its lock is held until nothing is left to change.
  claim writer.close_quietly((old @writer).locked) called
  claim before Writer.write_durably(_, _) { not writer.close_quietly called }
  claim before io.File.resize(_, _) { not writer.close_quietly called }

  generation = @write_generation(contents) catch e {
    (take @writer).close()
    fail e
  }

  (take @writer).close()
  generation
}

fn Editor.write_generation(edit self, contents: [u8]) -> u64 {
  next = plan.next_generation(@snapshot.image, @snapshot.recovered, contents)
  {
    @prepare(next.used_pages)
    if next.tombstone is some(tombstone) { write_tombstone(@writer, next.slot, tombstone) }
    @writer.write_durably(next.writes)
  } catch e {
    fail CommitFailure.not_saved(e)
  }

  // This is the commit. Until the header is whole, nothing leads to the pages above.
  write_header(@writer, next.slot, next.header.encode()) catch e {
    @restore_header(next.slot, next.tombstone) catch _ { fail CommitFailure.unconfirmed(e) }
    fail CommitFailure.not_saved(e)
  }

  next.header.generation
}

fn Editor.prepare(self, used_pages: Int) {
  // A run that was killed may have left its header, or the file's name, in memory only. The disk
  // would then still have the header before it, which reaches pages that look free.
  @writer.sync_file_and_name()

  // This gives back unused space. It also drops any blocks that a failed sync added, which some
  // file systems never save however often they're written again.
  if @snapshot.image.bytes.size > used_pages * page_size { @writer.cut_to(used_pages) }
}

// A header whose sync failed still reads back, though the disk may never get it. The next run would
// take it for current, and overwrite the only good one.
fn Editor.restore_header(edit self, slot: Slot, tombstone: Header?) {
  @writer.renew_syncer()
  found = pages.page_at(@snapshot.image, slot.page) else panic("the headers come before the table")
  write_header(@writer, slot, tombstone?.encode() else copy found)
}

// If this fails, nothing needs putting back. The file hasn't grown, so whatever is left in the slot
// still can't pass, and the next edit writes the tombstone again.
fn write_tombstone(writer: Writer, slot: Slot, tombstone: Header) {
  writer.write_durably([Write { page: slot.page, bytes: tombstone.encode() }])
}

fn write_header(writer: Writer, slot: Slot, bytes: [u8]) {
  claim if succeeds {
    Writer.write_durably(_, [Write { page: slot.page, bytes }]) returned _
  }

  writer.write_durably([Write { page: slot.page, bytes }])
}
