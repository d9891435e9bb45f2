// The storage engine's file. It holds one string of bytes, whose meaning is the caller's business.
import file_details
import io
import ./header { Header, Slot }
import ./locking { has_name, was_named_when_locked }
import ./pages { Image, header_pages, page_size }
import ./plan
import ./reading { image_of }
import ./recovery { Recovered }
import ./shadow { Write }
import ./waiting { Waiter }

// The file as it was at one moment. Opening verifies every page, so all of them are in memory.
pub type Snapshot { pub readonly image: Image, pub readonly recovered: Recovered }
  claim @recovered.is_from(@image)

// A page that couldn't be read counts as damaged.
pub fn Snapshot.of(take image: Image) -> Snapshot {
  claim if succeeds { result.image == old image }

  recovered = recovery.recover(image)
  Snapshot { image, recovered }
}

pub fn Snapshot.contents(self) -> List<u8> {
  claim result == @recovered.current.contents(@image)

  @recovered.current.read_contents(@image)
}

// Returns none unless the generation that isn't current passes too.
pub fn Snapshot.other_contents(self) -> List<u8>? {
  claim (result is not none) == @recovered.is_sound()
  claim if result is some(contents) {
    @recovered.other is some(other) and contents == other.contents(@image)
  }

  other = try @recovered.other
  if not other.is_intact() { return none }
  other.read_contents(@image)
}

// The file appears whole or not at all, and never replaces another.
pub fn create(path: Path, contents: [u8]) {
  claim never uses files except [io.save_new]
  claim if succeeds {
    io.save_new(path, plan.first_image(contents).bytes, _) returned _
  }

  image = plan.first_image(contents)
  var waiter = Waiter.new()
  waiter.wait_for(wait => io.save_new(path, image.bytes, wait))
}

// It waits for an edit that's under way, whose header may yet be taken back.
pub fn read_image(path: Path) -> Image {
  claim never uses files except [files.read, io.File.lock]
  claim before io.File.read_exact(file, _, _) { io.File.lock(file, _, _) returned _ }
  claim before io.File.read_exact(file, _, _) { was_named_when_locked(path, file) }
  claim if succeeds { image_of.calls.size == 1 and image_of returned result }

  image_of(locking.open_locked(path, is_shared: true, () => io.open(path), file => some(file)))
}

// A second handle to the show, which can't write, and through which it's synced. A sync saves the
// file, whichever handle wrote to it. But if the file has been removed, a sync through one that can
// write makes the runtime print a notice for programmers.
type Syncer { path: Path, file: io.File }

// Returns none if the name now leads to another file.
fn Syncer.open(path: Path, locked: io.File) -> Syncer? {
  claim if succeeds and result is some(syncer) {
    any io.open(_) returned file { identical(file, syncer.file) }
  }

  claim if succeeds and result is some(syncer) {
    any io.File.stat(first) returned opened {
      any io.File.stat(second) returned held {
        identical(first, syncer.file) and identical(second, locked) and opened.is_same_file(held)
      }
    }
  }

  file = io.open(path)
  is_same = file.stat().is_same_file(locked.stat()) catch e {
    close(file)
    fail e
  }

  if is_same { return Syncer { path, file } }
  close(file)
  none
}

// It fails with `missing` if the file has no name left, since what's saved in it would be lost.
// Some disks don't count links, so the name is checked too.
fn Syncer.sync(self) {
  @file.sync()
  if file_details.metadata_of(@file).links == 0 and not has_name(@file, @path) {
    fail @file.error(:missing)
  }
}

// The right to make one commit. It holds the file's lock, so its snapshot stays current.
pub type Editor { path: Path, file: io.File, syncer: Syncer, pub readonly snapshot: Snapshot }
  claim @snapshot.image.unreadable.is_empty()

// An edit doesn't take these for damage. The error may pass, and an edit after a needless fallback
// would discard a confirmed one.
pub data Unreadable { pages: List<Int> }

pub type CommitFailure =
  | not_saved(io.Error)
  | unconfirmed(io.Error)  // the new header may or may not have been saved

pub fn open_to_edit(path: Path) -> Editor {
  claim never uses files except [files.read, io.File.lock, io.open_to_write, close]
  claim before io.File.lock(_, _, is_shared) { not is_shared }
  claim before io.File.read_exact(file, _, _) { io.File.lock(file, _, _) returned _ }
  claim before io.File.read_exact(file, _, _) { was_named_when_locked(path, file) }
  claim if succeeds { image_of(result.file) returned result.snapshot.image }
  claim if succeeds { Syncer.open(path, result.file) returned some(result.syncer) }
  claim if succeeds { io.File.read_exact never failed }
  claim every image_of(_) returned image {
    image.unreadable.is_empty() or fails Unreadable { pages: image.unreadable }
  }

  (file, syncer) = locking.open_locked(
    path,
    is_shared: false,
    () => io.open_to_write(path, create: false),
    locked => {
      second = try Syncer.open(path, locked)
      some((locked, second))
    },
  )

  image = image_of(file)
  if not image.unreadable.is_empty() { fail Unreadable { pages: image.unreadable } }
  Editor { path, file, syncer, snapshot: Snapshot.of(image) }
}

// The header that isn't current, or a page that neither header reaches.
spec fn may_overwrite(recovered: Recovered, page: Int) -> Bool {
  if page < header_pages {
    page != recovered.current.slot.page
  } else {
    not plan.is_reached(recovered, page)
  }
}

// Makes `contents` the next generation, and returns its number once it's on the disk.
pub fn Editor.commit(take self, contents: [u8]) -> u64 {
  spec recovered = (old @snapshot).recovered
  claim never uses files except [
    files.read,
    write_durably,
    io.File.resize,
    io.File.sync,
    io.sync_parent,
    close,
  ]
  claim before write_durably(_, _, writes) {
    every write in writes { may_overwrite(recovered, write.page) }
  }

  claim before io.File.resize(_, size) {
    size >= header_pages * page_size and every page: u32 {
      if plan.is_reached(recovered, page) { (page + 1) * page_size <= size }
    }
  }

  // There's one plan, which is for these contents on top of this snapshot.
  claim plan.next_generation.calls.size <= 1
  claim before plan.next_generation(image, base, planned) {
    image == (old @snapshot).image and base == recovered and planned == contents
  }

  // The file is cut back as planned, and only before anything is written.
  claim before io.File.resize(file, size) {
    identical(file, old @file)
      and not write_durably called
      and any plan.next_generation(_, _, _) returned next { size == next.used_pages * page_size }
  }

  // What earlier runs left is on the disk first, and all that's written is the plan or a header.
  claim before write_durably(_, _, writes) {
    io.File.sync((old @syncer).file) returned _
      and io.sync_parent(old @path) returned _
      and any plan.next_generation(_, _, _) returned next {
        writes == next.writes or (writes is [only] and only.page == next.slot.page)
      }
  }

  // It writes through the locked handle, and syncs that same file through one that can't write.
  claim before write_durably(file, syncer, _) {
    identical(file, old @file)
      and (identical(syncer, old @syncer) or Syncer.open(_, file) returned some(syncer))
  }

  // If there's a tombstone, it's on the disk before any page is written.
  claim before write_tombstone(_, _, slot, tombstone) {
    not write_durably called and any plan.next_generation(_, _, _) returned next {
      slot == next.slot and next.tombstone == tombstone
    }
  }

  claim before write_durably(_, _, writes) {
    any plan.next_generation(_, _, _) returned next {
      write_tombstone returned _ or match next.tombstone {
        some(tombstone) => writes == [Write { page: next.slot.page, bytes: tombstone.encode() }]
        none => true
      }
    }
  }

  // The pages are on the disk before the header is written, and the header is before this returns.
  claim before write_header(_, _, _, _) {
    any plan.next_generation(_, _, _) returned next { write_durably(_, _, next.writes) returned _ }
  }

  claim if succeeds {
    any plan.next_generation(_, _, _) returned next {
      write_durably.calls.size == (if next.tombstone is none { 2 } else { 3 })
        and write_header(_, _, next.slot, next.header.encode()) returned _
        and result == next.header.generation
    }
  }

  // The header is the new one, or else the one that it replaced, which is being put back.
  claim before write_header(_, _, slot, bytes) {
    any plan.next_generation(_, _, _) returned next {
      slot == next.slot
        and if write_header called {
          match next.tombstone {
            some(tombstone) => bytes == tombstone.encode()
            none => pages.has_page((old @snapshot).image, slot.page, bytes)
          }
        } else {
          bytes == next.header.encode()
        }
    }
  }

  // An edit is only said not to be saved if its header was never written, or has been put back.
  claim if fails CommitFailure.not_saved(_) {
    write_header never called or (write_header.calls.size == 2 and last write_header returned _)
  }

  // However it ends, the file is closed, and its lock is held until nothing is left to change.
  claim close(old @file) called
  claim before write_durably(_, _, _) { not close called }
  claim before io.File.resize(_, _) { not close called }

  generation = @write_generation(contents) catch e {
    close(take @syncer.file)
    close(take @file)
    fail e
  }

  close(take @syncer.file)
  close(take @file)
  generation
}

// If a file is just dropped and closing it fails, as it does after a failed sync, the runtime
// prints a notice for programmers. That failure is no news: each write has been synced, or
// reported.
fn close(take file: io.File) {
  file.close() catch _ {}
}

fn Editor.write_generation(self, contents: [u8]) -> u64 {
  next = plan.next_generation(@snapshot.image, @snapshot.recovered, contents)
  {
    @prepare(next.used_pages)
    if next.tombstone is some(tombstone) { write_tombstone(@file, @syncer, next.slot, tombstone) }
    write_durably(@file, @syncer, next.writes)
  } catch e {
    fail CommitFailure.not_saved(e)
  }

  // This is the commit. Until the header is whole, nothing leads to the pages above.
  write_header(@file, @syncer, next.slot, next.header.encode()) catch e {
    @restore_header(next.slot, next.tombstone) catch _ { fail CommitFailure.unconfirmed(e) }
    fail CommitFailure.not_saved(e)
  }

  next.header.generation
}

fn Editor.prepare(self, used_pages: Int) {
  // A run that was killed may have left its header, or the file's name, in memory only. The disk
  // would then still have the header before it, which reaches pages that look free.
  @syncer.sync()
  sync_name(@path)

  // This gives back unused space. It also drops any blocks that a failed sync added, which some
  // file systems never save however often they're written again.
  if @snapshot.image.bytes.size > used_pages * page_size { @file.resize(used_pages * page_size) }
}

// If the path is a link, the file's own name may be in another folder. As in `io.sync_parent`, a
// folder that we may not reach is left out, such as the one behind /proc/self/fd/0.
fn sync_name(path: Path) {
  io.sync_parent(path)
  target = file_details.resolve_link(path) catch io.Error { reason: :denied, .. } { return }
  if target.display() != path.display() { io.sync_parent(target) }
}

// A header whose sync failed still reads back, though the disk may never get it. The next run would
// take it for current, and overwrite the only good one.
fn Editor.restore_header(self, slot: Slot, tombstone: Header?) {
  // A handle whose sync has failed refuses any other.
  syncer = Syncer.open(@path, @file) else fail @file.error(:changed)
  found = pages.page_at(@snapshot.image, slot.page) else panic("the headers come before the table")
  bytes = tombstone?.encode() else copy found
  write_header(@file, syncer, slot, bytes) catch e {
    close(take syncer.file)
    fail e
  }

  close(take syncer.file)
}

// If this fails, nothing needs putting back. The file hasn't grown, so whatever is left in the slot
// still can't pass, and the next edit writes the tombstone again.
fn write_tombstone(file: io.File, syncer: Syncer, slot: Slot, tombstone: Header) {
  write_durably(file, syncer, [Write { page: slot.page, bytes: tombstone.encode() }])
}

fn write_header(file: io.File, syncer: Syncer, slot: Slot, bytes: [u8]) {
  claim if succeeds {
    write_durably(_, _, [Write { page: slot.page, bytes }]) returned _
  }

  write_durably(file, syncer, [Write { page: slot.page, bytes }])
}

fn write_durably(file: io.File, syncer: Syncer, writes: [Write]) {
  claim never uses files except [files.read, io.File.write_at, io.File.sync]
  claim before io.File.write_at(written, _, _) { identical(written, file) }
  claim before io.File.sync(synced) { identical(synced, syncer.file) }
  claim before io.File.write_at(_, at, bytes) {
    not io.File.sync called
      and io.File.write_at.calls.size < writes.size
      and at == writes[io.File.write_at.calls.size].page * page_size
      and bytes == writes[io.File.write_at.calls.size].bytes
  }

  claim if succeeds {
    io.File.write_at.calls.size == writes.size
      and io.File.write_at never failed
      and io.File.sync returned _
  }

  for write in writes { file.write_at(Int(write.page) * page_size, write.bytes) }
  syncer.sync()
}
