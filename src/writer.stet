// Writes to the locked show, syncs it and closes it. What to write is its caller's business.
import file_details
import io
import ./locking
import ./pages { page_size }
import ./shadow { Write }

// The show is written through `locked`, and synced through `syncer`, which can't write. A sync
// saves the file, whichever handle wrote to it. But if the file has been removed, a sync through
// one that can write makes the runtime print a notice for programmers.
pub type Writer {
  pub readonly path: Path,
  pub readonly locked: io.File,
  pub readonly syncer: io.File,
  spent_syncers: List<io.File> = [],  // no handle is closed until the writing is over
}

// Why a write or a sync failed.
pub type Trouble =
  | gone(name: Text)  // the show was removed or replaced, so what's written to it would be lost
  | disk(io.Error)

// The show and its folder were there when it was locked, so whatever is missing has gone since.
fn trouble_from(take error: io.Error) -> Trouble {
  if error.reason is :missing { :gone(error.path) } else { :disk(error) }
}

// Returns none if the name now leads to another file.
pub fn Writer.open(take path: Path, take locked: io.File) -> Writer? {
  syncer = try open_syncer(path, locked)
  Writer { path, locked, syncer }
}

// Returns none if the name now leads to another file.
fn open_syncer(path: Path, locked: io.File) -> io.File? {
  claim if succeeds and result is some(syncer) {
    any io.open(_) returned file { identical(file, syncer) }
  }

  claim if succeeds and result is some(syncer) {
    any io.File.stat(first) returned opened {
      any io.File.stat(second) returned held {
        identical(first, syncer) and identical(second, locked) and opened.is_same_file(held)
      }
    }
  }

  syncer = io.open(path)
  is_same = syncer.stat().is_same_file(locked.stat()) catch e {
    close_quietly(syncer)
    fail e
  }

  if is_same { return syncer }
  close_quietly(syncer)
  none
}

// A handle whose sync has failed refuses any other, so this is needed to write after a failure.
pub fn Writer.renew_syncer(edit self) {
  fresh = open_syncer(@path, @locked) else fail @locked.error(:changed)
  @spent_syncers.push(replace(edit @syncer, fresh))
}

// `later` writes through the same handle, and syncs that file through one that can't write.
pub spec fn has_same_file(first: Writer, later: Writer) -> Bool {
  identical(later.locked, first.locked)
    and (identical(later.syncer, first.syncer)
      or open_syncer(_, later.locked) returned some(later.syncer))
}

fn Writer.sync(self) fails Trouble {
  @syncer.sync() catch e { fail trouble_from(e) }
  is_gone = @has_no_name() catch e { fail trouble_from(e) }
  if is_gone { fail Trouble.gone(@syncer.name) }
}

// Some disks don't count links, so the name is checked too.
fn Writer.has_no_name(self) -> Bool {
  file_details.metadata_of(@syncer).links == 0 and not locking.has_name(@syncer, @path)
}

pub fn Writer.sync_file_and_name(self) fails Trouble {
  @sync()
  sync_name(@path) catch e { fail trouble_from(e) }
}

// If the path is a link, the file's own name may be in another folder. As in `io.sync_parent`, a
// folder that we may not reach is left out, such as the one behind /proc/self/fd/0.
fn sync_name(path: Path) {
  io.sync_parent(path)
  target = file_details.resolve_link(path) catch io.Error { reason: :denied, .. } { return }
  if target.display() != path.display() { io.sync_parent(target) }
}

pub fn Writer.cut_to(self, page_count: Int) fails Trouble {
  @locked.resize(page_count * page_size) catch e { fail trouble_from(e) }
}

// Makes just these writes, in order, and then syncs them.
pub fn Writer.write_durably(self, writes: [Write]) fails Trouble {
  claim never uses files except [files.read, io.File.write_at, io.File.sync]
  claim before io.File.write_at(written, _, _) { identical(written, @locked) }
  claim before io.File.sync(synced) { identical(synced, @syncer) }
  claim before io.File.write_at(_, at, bytes) {
    not io.File.sync called
      and io.File.write_at.calls.size < writes.size
      and at == writes[io.File.write_at.calls.size].page * page_size
      and bytes == writes[io.File.write_at.calls.size].bytes
  }

  claim if succeeds {
    io.File.write_at.calls.size == writes.size
      and io.File.write_at never failed
      and io.File.sync returned _
  }

  for write in writes {
    @locked.write_at(Int(write.page) * page_size, write.bytes) catch e { fail trouble_from(e) }
  }

  @sync()
}

// This gives up the lock.
pub fn Writer.close(take self) {
  close_quietly(take @syncer)
  for spent in take @spent_syncers { close_quietly(spent) }
  close_quietly(take @locked)
}

// If a file is just dropped and closing it fails, as it does after a failed sync, the runtime
// prints a notice for programmers. That failure is no news: each write has been synced, or
// reported.
fn close_quietly(take file: io.File) {
  file.close() catch _ {}
}
