// Carries out a commit's plan on the disk, in an order that leaves the edit complete or absent.
import io
import ./header { Slot }
import ./pages { Image, page_size }
import ./plan { Plan }
import ./shadow { Write }
import ./writer { Trouble, Writer }

pub type Failure =
  | not_saved(Trouble)
  | unconfirmed(Trouble)  // the new header may or may not have been saved

// What a commit writes, in order. Only some plans have a tombstone, and the old header is only put
// back if the new one fails.
spec type Step = tombstone | pages | new_header | old_header | nothing_more

// The step after those that have been tried so far.
spec fn next_step(next: Plan) -> Step {
  match Writer.write_durably.calls.size + (if next.tombstone is none { 1 } else { 0 }) {
    0 => :tombstone
    1 => :pages
    2 => :new_header
    3 => :old_header
    else => :nothing_more
  }
}

spec fn is_written_in(step: Step, writes: [Write], image: Image, next: Plan) -> Bool {
  if step is :pages { return writes == next.writes }
  writes is [only] and only.page == next.slot.page and match (step, next.tombstone) {
    (:tombstone | :old_header, some(tombstone)) => only.bytes == tombstone.encode()
    (:old_header, none) => pages.has_page(image, only.page, only.bytes)
    (:new_header, _) => only.bytes == next.header.encode()
    else => false
  }
}

// `image` is the file that the plan was made for.
pub fn carry_out(edit show: Writer, image: Image, next: Plan) fails Failure {
  claim never uses files except [
    files.read,
    Writer.write_durably,
    io.File.resize,
    io.File.sync,
    io.sync_parent,
    writer.close_quietly,
  ]

  // The file is cut back as planned, and what earlier runs left is synced, before any write.
  claim before io.File.resize(file, size) {
    identical(file, (old show).locked)
      and size == next.used_pages * page_size
      and not Writer.write_durably called
  }

  claim before Writer.write_durably(_, _) {
    io.File.sync((old show).syncer) returned _ and io.sync_parent((old show).path) returned _
  }

  // Each step writes just its own bytes to the show, once the one before it is on the disk.
  claim before Writer.write_durably(used, writes) {
    writer.has_same_file(old show, used)
      and is_written_in(next_step(next), writes, image, next)
      and (Writer.write_durably failed _) == (next_step(next) is :old_header)
  }

  // It succeeds only with the new header on the disk. An edit is only said not to be saved if that
  // header was never written, or has been put back.
  claim if succeeds {
    next_step(next) is :old_header and Writer.write_durably never failed
  }

  claim if fails Failure.not_saved(_) {
    next_step(next) is :tombstone | :pages | :new_header
      or (next_step(next) is :nothing_more and last Writer.write_durably returned _)
  }

  {
    // A run that was killed may have left its header, or the file's name, in memory only. The disk
    // would then still have the header before it, which reaches pages that look free.
    show.sync_file_and_name()

    // This gives back unused space. It also drops any blocks that a failed sync added, which some
    // file systems never save however often they're written again.
    if image.bytes.size > next.used_pages * page_size { show.cut_to(next.used_pages) }

    // If this fails, nothing needs putting back. The file hasn't grown, so whatever is left in the
    // slot still can't pass, and the next edit writes the tombstone again.
    if next.tombstone is some(tombstone) { write_header(show, next.slot, tombstone.encode()) }

    show.write_durably(next.writes)
  } catch e {
    fail Failure.not_saved(e)
  }

  // This is the commit. Until the header is whole, nothing leads to the pages above.
  write_header(show, next.slot, next.header.encode()) catch e {
    put_back_header(edit show, image, next) catch _ { fail Failure.unconfirmed(e) }
    fail Failure.not_saved(e)
  }
}

// A header whose sync failed still reads back, though the disk may never get it. The next run would
// take it for current, and overwrite the only good one.
fn put_back_header(edit show: Writer, image: Image, next: Plan) {
  show.renew_syncer()
  found = pages.page_at(image, next.slot.page) else panic("the headers come before the table")
  write_header(show, next.slot, next.tombstone?.encode() else copy found)
}

fn write_header(show: Writer, slot: Slot, bytes: [u8]) {
  show.write_durably([Write { page: slot.page, bytes }])
}
