// A disk with bad sectors, on top of the test's own disk.
import system { Disk, FsError, OpenFile }
import ./pages { page_size }

// A read that touches one of these pages fails. If the errors pass, each page fails only once.
pub type BadSectors { pub pages: List<Int>, pub errors_pass: Bool = false }

fn BadSectors.fails_to_read(edit self, at: Int, size: Int) -> Bool {
  hit = @pages.find_where(page => at < (page + 1) * page_size and page * page_size < at + size)
    else return false
  if @errors_pass { _ = @pages.remove(hit) }
  true
}

pub BadSectors is Disk {
  fn read_at(edit self, f: OpenFile, at: Int, edit into: [u8]) -> Disk.read_at {
    if @fails_to_read(at, into.size) { :failed(:other) } else { Disk.read_at(f, at, edit into) }
  }

  fn read_at_yielding(edit self, f: OpenFile, at: Int, edit into: [u8]) -> Disk.read_at_yielding {
    if @fails_to_read(at, into.size) { return :failed(:other) }
    match Disk.read_at(f, at, edit into) {
      :ok(count) => :ok(count)
      :failed(reason) => :failed(reason)
    }
  }

  forward open,
    open_like,
    open_to_change,
    open_above,
    save_target,
    draft,
    draft_in_turn,
    draft_like,
    create_to_replace,
    publish,
    copy_range,
    write_at,
    sync,
    sync_yielding,
    resize,
    reserve,
    truncate_and_reopen,
    size,
    stat_file,
    lock,
    is_locked,
    sync_parent,
    unlink,
    keep_open,
    free_space,
    close,
    real_path
}
