import system { FakeDisk }
import ./images { noise }

with Fs, Disk, FileInfo, FileControl = FakeDisk.new()

fn save(contents: [u8]) -> Bool {
  _ = open_to_edit("show").commit(contents) catch _ { return false }
  true
}

// How many changes reach the disk before the power goes. A commit here makes fewer than 12.
type Changes = Int where 0 <= it <= 12
type Amount = Int where 0 <= it <= 12_000
data Round { kept: Amount, added: Amount, cut_after: Changes, seed: u16 }

test "power cuts in a row, which leave garbage in torn pages, lose nothing confirmed" (
  rounds: List<Round>,
) {
  Disk.garbles_torn_writes = true
  var saved = noise(9000, 0)
  create("show", saved)
  for index, round in rounds.first_items(8) {
    edited = concat([saved.first_items(round.kept), noise(round.added, index + 1)])
    Disk.power_loss_after = round.cut_after
    is_confirmed = save(edited)
    Disk.restart(round.seed)

    found = read("show")
    expect found.contents() == edited or (not is_confirmed and found.contents() == saved)

    // Whatever header is readable still leads to a whole generation.
    if found.recovered.other is some(other) { expect other.is_intact() }
    saved = found.contents()
  }
}

test "a header that a killed run never synced is saved before its predecessor's pages are reused" {
  create("show", "one")
  expect save("two")

  // This is all that a commit does, but for the last sync.
  killed = read("show")
  next = plan.next_generation(killed.image, killed.recovered, "three")
  file = io.open_to_write("show")
  write_durably(file, next.writes)
  file.write_at(Int(next.slot.page) * page_size, next.header.encode())

  Disk.power_loss_after = each(0..6)
  _ = save("four")
  Disk.restart(each(0..8))
  expect read("show").recovered.is_sound()
}

// A commit syncs the file and its folder, then its pages, and then its header.
const syncs_before_pages = 2
const syncs_before_header = 3

test "pages that a failed sync added to the file aren't built on" {
  create("show", "one")
  Disk.syncs_before_failure = syncs_before_pages
  expect open_to_edit("show").commit("two") fails CommitFailure.not_saved(_)
  Disk.syncs_before_failure = none

  expect save("three")
  Disk.restart(each(0..4))
  expect read("show").contents() == "three".bytes
}

test "the old header isn't put back into another file that has taken the name" {
  create("show", "one")
  editor = open_to_edit("show")
  io.rename("show", "moved")
  io.save("show", noise(3 * page_size, 1))

  Disk.syncs_before_failure = syncs_before_header
  expect editor.commit("two") fails CommitFailure.unconfirmed(_)
  expect io.read("show") == noise(3 * page_size, 1)
}
