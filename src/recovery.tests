import ./images { outcome }
import ./shadow { Shadow, Write }

const shared_page: u32 = 2
const a_data: u32 = 3
const a_table: u32 = 4
const b_data: u32 = 5
const b_table: u32 = 6

// Two generations, each with a page of its own and one that they share.
fn two_generations(a_number: u64, b_number: u64) -> Image {
  var shadow = Shadow.new(Set()), image = Image { bytes: [] }
  common = shadow.add("both ")
  for slot in Slot.all {
    own = shadow.add(slot.letter)
    table = page_table.write(edit shadow, [common, own])
    generation = if slot is :a { a_number } else { b_number }
    bytes = Header { generation, table }.encode()
    images.apply(edit image, [Write { page: slot.page, bytes }])
  }

  images.apply(edit image, shadow.writes)
  image
}

// Slot B has the newer generation.
fn with_damage(damaged: [u32]) -> Text {
  var image = two_generations(7, 8)
  for page in damaged { images.damage(edit image.bytes, page) }
  outcome(image)
}

test "the newer generation is opened, whichever slot it's in" {
  expect outcome(two_generations(7, 8)) == "both B"
  expect outcome(two_generations(9, 8)) == "both A"
  expect outcome(two_generations(8, 8)) == "both A"
}

test "damage to the newer header, table or data falls back" {
  expect with_damage([each(1, b_table, b_data)]) == "both A, fell back"
}

test "damage to the older table or data doesn't" {
  expect with_damage([each(a_table, a_data)]) == "both B"
}

test "an unreadable header might have been the newer one" {
  expect with_damage([0]) == "both B, fell back"
}

test "the file is refused if neither generation passes" {
  expect with_damage([each(0, a_table, a_data), each(1, b_table, b_data)]) == "refused"
  expect with_damage([shared_page]) == "refused"
}

test "a file that's cut short falls back, and then is refused" {
  whole = two_generations(7, 8).bytes
  expect outcome(Image { bytes: whole[..each(whole.size - 1, 5 * pages.page_size)] })
    == "both A, fell back"
  expect outcome(Image { bytes: whole[..each(0, 1, pages.page_size, 5 * pages.page_size - 1)] })
    == "refused"
}
