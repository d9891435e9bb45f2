import file_details
import system { FakeDisk }
import tasks
import ./commit { syncs_before, syncs_when_cut_short }
import ./header { Slot }
import ./images { noise, outcome }
import ./layout { newer_data, older_data, older_header, older_table }
import ./sectors { BadSectors }
import ./shadow { Write }
import ./waiting { LongWait }

data NoNotice {}

NoNotice is LongWait {
  fn notice(self) { panic("no test here waits that long") }
}

with Fs, Disk, FileInfo, FileControl = FakeDisk.new(), LongWait = NoNotice {}

// The first edit's pages come straight after those of `create`, whatever follows it.
const first_edit_data = older_data
const first_edit_table = older_table

fn read(path: Path) -> Snapshot { Snapshot.of(read_image(path)) }

fn save(contents: [u8]) -> Bool {
  _ = open_to_edit("show").commit(contents) catch _ { return false }
  true
}

test "the other generation can be read, unless its header, data or table is damaged" {
  create("show", "one")
  expect save("two") and save("three")
  expect read("show").other_contents()?.utf8_lossy() == "two"

  var image = io.read("show")
  images.damage(edit image, each(older_header, older_data, older_table))
  io.save("show", image)
  expect read("show").other_contents() is none
}

// A commit here makes fewer changes to the disk than this, so a fault after so many never comes.
const many_changes = 14

type Changes = Int where 0 <= it <= many_changes
type Amount = Int where 0 <= it <= 12_000
data Round { kept: Amount, added: Amount, cut_after: Changes, seed: u16 }

test "power cuts in a row, which leave garbage in torn pages, lose nothing confirmed" (
  rounds: List<Round>,
) {
  Disk.garbles_torn_writes = true
  var saved = noise(9000, 0)
  create("show", saved)
  for index, round in rounds.first_items(8) {
    edited = concat([saved.first_items(round.kept), noise(round.added, index + 1)])
    Disk.power_loss_after = round.cut_after
    is_confirmed = save(edited)
    Disk.restart(round.seed)

    found = read("show")
    expect found.contents() == edited or (not is_confirmed and found.contents() == saved)

    // Whatever header is readable still leads to a whole generation.
    if found.recovered.other is some(other) { expect other.is_intact() }
    saved = found.contents()
  }
}

// This is all that a commit does, but for the last sync.
fn save_and_be_killed(contents: [u8]) {
  Editor { writer: show, snapshot } = open_to_edit("show")
  next = plan.next_generation(snapshot.image, snapshot.recovered, contents)
  show.sync_file_and_name()
  if snapshot.image.bytes.size > next.used_pages * page_size { show.cut_to(next.used_pages) }
  if next.tombstone is some(tombstone) {
    show.write_durably([Write { page: next.slot.page, bytes: tombstone.encode() }])
  }

  show.write_durably(next.writes)
  show.locked.write_at(Int(next.slot.page) * page_size, next.header.encode())
}

test "save_and_be_killed makes every change that a commit does, but for the last" {
  create("show", "one")
  expect save("two") and save("three")
  whole = io.read("show")
  before = each<List<u8>>(whole, whole + noise(page_size, 1), whole[..newer_data * page_size])

  io.save("show", before)
  start = Disk.changes_tried
  expect save("four")
  (changes, committed) = (Disk.changes_tried - start, io.read("show"))

  io.save("show", before)
  restart = Disk.changes_tried
  save_and_be_killed("four")
  expect Disk.changes_tried - restart == changes - 1 and io.read("show") == committed
}

test "a header that a killed run never synced is saved before its predecessor's pages are reused" {
  create("show", "one")
  expect save("two")
  save_and_be_killed("three")

  Disk.power_loss_after = each(0..6)
  _ = save("four")
  Disk.restart(each(0..8))
  expect read("show").recovered.is_sound()
}

test "a name that a killed run never synced is saved, whichever way an edit reaches the file" {
  io.make_folders("shows")
  io.make_folders("desk")
  file_details.make_symlink("../shows/show", "desk/link")
  file_details.make_symlink("desk/link", "link to link")
  file_details.make_symlink("shows", "link to folder")
  io.sync_tree(".")

  // This is all that `create` does, but for the last sync.
  io.save("shows/draft", plan.first_image("one").bytes)
  io.rename("shows/draft", "shows/show", durable: false)

  path = each<Path>("shows/show", "desk/link", "link to link", "link to folder/show")
  _ = open_to_edit(path).commit("two")
  Disk.restart(each(0..4))
  expect read(path).contents() == "two".bytes
}

test "pages that a failed sync added to the file aren't built on" {
  create("show", "one")
  Disk.syncs_before_failure = syncs_before(:pages)
  expect open_to_edit("show").commit("two") fails commit.Failure.not_saved(_)
  Disk.syncs_before_failure = none

  expect save("three")
  Disk.restart(each(0..4))
  expect read("show").contents() == "three".bytes
}

test "the old header isn't put back into another file that has taken the name" {
  create("show", "one")
  editor = open_to_edit("show")
  io.rename("show", "moved")
  io.save("show", noise(3 * page_size, 1))

  Disk.syncs_before_failure = syncs_before(:header)
  expect editor.commit("two") fails commit.Failure.unconfirmed(_)
  expect io.read("show") == noise(3 * page_size, 1)
}

test "an edit goes with a show that's renamed meanwhile" {
  create("show", "one")
  editor = open_to_edit("show")
  io.rename("show", "moved")
  expect editor.commit("two") == 2
  Disk.restart(each(0..4))
  expect read("moved").contents() == "two".bytes
}

test "an edit that's waiting as a backup is restored goes into the restored file" {
  create("show", "one")
  create("backup", "the backup")
  held = io.open_to_write("show")
  held.lock()
  (_, is_confirmed) = tasks.all(
    () => {
      _ = tasks.sleep(1s)
      io.rename("show", "old")
      io.rename("backup", "show")
      held.unlock()
    },
    () => save("two"),
  )

  expect is_confirmed and read("show").contents() == "two".bytes
  expect read("old").contents() == "one".bytes
}

type Move = renamed_over | moved_aside | linked_elsewhere | replaced_by_link
type Delay = Int where 0 <= it <= 40
data Caller { delay: Delay, is_edit: Bool }

// Puts a copy in the show's place, under its lock. The old file is emptied, so that any use shows.
fn move_show(how: Move, number: Int) {
  held = io.open_to_write("show", create: false)
  held.lock()
  _ = tasks.sleep(10ms)
  io.save("copy{number}", held.read_all())
  match how {
    :renamed_over => {}
    :moved_aside => io.rename("show", "old{number}")
    :linked_elsewhere => file_details.make_hard_link("show", "old{number}")
    :replaced_by_link =>
      file_details.make_symlink_below(io.Folder.open_to_edit("."), "link", "copy{number}")
  }

  io.rename(if how is :replaced_by_link { "link" } else { "copy{number}" }, "show")
  held.resize(0)
}

// Returns false if there's no show, as there isn't between the two renames that move it aside.
fn use_show(is_edit: Bool, mark: Str) -> Bool {
  {
    if is_edit {
      editor = open_to_edit("show")
      contents = concat([editor.snapshot.contents(), mark])
      _ = editor.commit(contents)
    } else {
      found = read("show")
      expect found.contents().starts_with("-")
    }
  } catch io.Error { reason: :missing, .. } {
    expect not io.exists("show")
    return false
  }

  true
}

test "however the show is moved under its lock, no edit is lost and nobody reads the old file" (
  moves: List<Move>,
  callers: List<Caller>,
) {
  create("show", "-")
  waiting = callers.first_items(5)
  _ = tasks.all(
    () => {
      for number, how in moves.first_items(3) { move_show(how, number) }
    },
    () => tasks.map_index(waiting.size, index => {
      _ = tasks.sleep(Duration.from_ms(waiting[index].delay))
      while not use_show(waiting[index].is_edit, "{index}") { _ = tasks.sleep(1ms) }
    }),
  )

  saved = read("show").contents()
  for index, caller in waiting { expect saved.contains("{index}") == caller.is_edit }
}

test "a command gives up if the name never leads to the file that it opens" {
  create("show", "one")
  create("other", "two")
  other = io.open("other").stat()
  for _ in 0..2 * locking.max_opens { Disk.stat_file.answer_next(:ok(other)) }
  expect read("show") fails io.Error { reason: :changed, .. }
  expect open_to_edit("show") fails io.Error { reason: :changed, .. }
}

type Fault = no_fault | disk_error(Changes) | power_cut(Changes)
data Attempt { kept: Amount, added: Amount, fault: Fault, seed: u16 }

// The power stays on after a disk error, so the next commit reads what the disk may never have got.
test "disk errors and power cuts in any order lose nothing confirmed" (attempts: List<Attempt>) {
  Disk.garbles_torn_writes = true
  var saved = noise(9000, 0)
  create("show", saved)
  for index, attempt in attempts.first_items(8) {
    edited = concat([saved.first_items(attempt.kept), noise(attempt.added, index + 1)])
    editor = open_to_edit("show")
    match attempt.fault {
      :no_fault => {}
      :disk_error(changes) => Disk.failing_changes = [changes]
      :power_cut(changes) => Disk.power_loss_after = changes
    }

    is_confirmed = (editor.commit(edited) > 0) catch _ { false }
    Disk.failing_changes = []
    if attempt.fault is :power_cut(_) { Disk.restart(attempt.seed) }

    found = read("show").contents()
    match attempt.fault {
      :no_fault => expect is_confirmed and found == edited
      :disk_error(_) => expect found == if is_confirmed { edited } else { saved }
      :power_cut(_) => expect found == edited or (not is_confirmed and found == saved)
    }

    saved = found
  }

  Disk.restart(0)
  expect read("show").contents() == saved
}

// Fails each of the edit's changes in turn, and cuts the power at each.
fn expect_all_or_nothing(before: Snapshot, edited: [u8]) {
  for changes in 0..=many_changes {
    for cuts_power in [false, true] {
      io.save("show", before.image.bytes)
      editor = open_to_edit("show")
      if cuts_power { Disk.power_loss_after = changes } else { Disk.failing_changes = [changes] }
      is_confirmed = (editor.commit(edited) > 0) catch e {
        expect changes < many_changes and (cuts_power or e is commit.Failure.not_saved(_))
        false
      }

      Disk.failing_changes = []
      if cuts_power { Disk.restart(changes) }

      found = read("show")
      is_new = found.recovered.current.number()
        > max(before.recovered.current.number(), before.recovered.other?.number() else 0)
      expect is_new == is_confirmed or (is_new and cuts_power)
      expect found.contents() == if is_new { edited } else { before.contents() }
      if before.recovered.fell_back() { expect is_new or found.recovered.fell_back() }
    }
  }
}

// Zeros are what fills a gap, so pages that end in them are the likeliest to come back.
test "however a show was damaged or cut short, an edit that stops leaves what was there" {
  set_time_limit(120s)
  Disk.garbles_torn_writes = true
  versions = [noise(10, 1), concat([noise(3000, 2), List.filled(3000, u8(0))]), noise(9000, 3)]
  made = versions[..each(1..=3)]
  create("show", "one")
  for contents in made { expect save(contents) }

  var image = io.read("show")
  damaged = each<u32?>(none, Slot.a.page, Slot.b.page, first_edit_data, first_edit_table)
  if damaged is some(page) { images.damage(edit image, page) }
  image.truncate(image.size - each(0, 1, page_size - 1, page_size, page_size + 1))
  before = Snapshot.of(Image { bytes: image }) catch _ { return }

  // The edit may be the one that was lost, or begin as that did, or be another.
  last = made[made.size - 1]
  expect_all_or_nothing(before, each(last, last + noise(page_size, 4), noise(5000, 5)))
}

test "a read error stops an edit, and isn't taken for damage once it has passed" {
  create("show", "one")
  expect save("two")
  Disk.read_at.answer_next(:failed(each(:other, :denied, :busy)))
  expect open_to_edit("show") fails Unreadable { pages: [0] }
  expect read("show").contents() == "two".bytes
}

// No bytes can stand in for such a page, since it may have held just those.
test "a page that can't be read fails, whatever it held" {
  create("show", "one")
  expect save(List.filled(page_size, u8(each(0..256))))
  with Disk = BadSectors { pages: [first_edit_data] } {
    expect outcome(read_image("show")) == "one, fell back"
  }
}

// The remaining tests are README.md's limits. No confirmed edit is lost in silence.
test "if a header never reached the disk and the next is garbled, the file is refused" {
  create("show", "one")
  expect save("two") and save("three")
  save_and_be_killed("never on the disk")
  Disk.failing_syncs = 1
  expect not save("four")

  expect save("five")
  Disk.restart(0)
  expect outcome(read_image("show")) == "five"

  // This stands for a power cut that garbled that commit's header.
  var image = io.read("show")
  images.damage(edit image, read("show").recovered.current.slot.page)
  io.save("show", image)
  expect outcome(read_image("show")) == "refused"
}

test "if a header never reached the disk, an undo may later find an older generation" {
  // These leave enough free pages that those of "two" aren't reused.
  create("show", noise(3 * page_size, 1))
  expect save("two") and save("three")
  save_and_be_killed("never on the disk")
  Disk.failing_syncs = 1
  expect not save("four")

  expect save("five")
  expect read("show").other_contents()?.utf8_lossy() == "never on the disk"
  Disk.restart(0)
  expect outcome(read_image("show")) == "five"
    and read("show").other_contents()?.utf8_lossy() == "two"
}

test "if the gap in a file that was cut short never reached the disk, opening falls back" {
  create("show", "one")
  expect save("two") and save("three")
  io.save("show", io.read("show")[..newer_data * page_size])

  // These need more than the two free pages, so they use the gap.
  Disk.syncs_before_failure = syncs_before(:pages, syncs_when_cut_short)
  expect not save(noise(3 * page_size, 4))
  Disk.syncs_before_failure = none
  expect save(noise(3 * page_size, 5))
  Disk.restart(0)
  expect outcome(read_image("show")) == "two, fell back"
}

test "if both generations come to share that gap, the file is refused, with no power cut" {
  create("show", "one")
  expect save("two") and save("three")
  io.save("show", io.read("show")[..newer_data * page_size])

  contents = noise(3 * page_size, 4)
  Disk.syncs_before_failure = syncs_before(:pages, syncs_when_cut_short)
  expect not save(contents)
  Disk.syncs_before_failure = none
  expect save(contents) and save(concat([contents, "more"]))
  expect read("show").recovered.is_sound()
  Disk.drop_cache()
  expect outcome(read_image("show")) == "refused"
}

test "if a fresh copy of a show never reached the disk, the file is refused, with no power cut" {
  contents = noise(3 * page_size, 1)
  io.open_to_write("show").write_at(0, plan.first_image(contents).bytes)
  Disk.failing_syncs = 1
  expect not save(concat([contents, "more"]))

  expect save(concat([contents, "more"]))
  expect read("show").recovered.is_sound()
  Disk.drop_cache()
  expect outcome(read_image("show")) == "refused"
}
