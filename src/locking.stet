// Opens and locks the file that has a name. A lock belongs to a file and not to its name, so a file
// that's replaced during the wait for it has to be opened again.
import io
import ./waiting { Waiter }

// This keeps a disk that can't tell its files apart from hanging a command.
pub const max_opens = 100

pub fn has_name(file: io.File, path: Path) -> Bool {
  io.stat(path) is some(named) and named.is_same_file(file.stat())
}

// The name was seen to lead to this file once the wait for the lock was over.
pub spec fn was_named_when_locked(path: Path, file: io.File) -> Bool {
  after io.File.lock(_, _, _) returned _ {
    any io.stat(path_seen) returned some(named) {
      any io.File.stat(file_seen) returned opened {
        identical(path_seen, path) and identical(file_seen, file) and named.is_same_file(opened)
      }
    }
  }
}

// Returns what `accept` makes of the locked file. That's none if it finds that the file has been
// replaced after all, and then this starts again.
pub fn open_locked<T: Owned>(
  path: Path,
  is_shared: Bool,
  open: fn() -> io.File fails io.Error,
  accept: fn(take io.File) -> T? fails io.Error,
) -> T {
  var waiter = Waiter.new()
  for _ in 0..max_opens {
    file = open()
    waiter.wait_for(wait => file.lock(wait, shared: is_shared))
    if not has_name(file, path) { continue }
    if accept(file) is some(accepted) { return accepted }
  }

  fail io.error(path, :changed)
}
