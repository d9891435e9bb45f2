import ./images { noise }

fn contents_of(image: Image) -> List<u8> {
  concat(recovery.recover(image).current.data_pages(image))
}

fn plan_for(image: Image, contents: [u8]) -> Plan {
  next_generation(image, recovery.recover(image), contents)
}

fn commit(edit image: Image, contents: [u8]) {
  images.commit(edit image, plan_for(image, contents))
}

test "a new file holds its contents under both headers" {
  contents = noise(each(0, 1, page_size, 300 * page_size), 1)
  image = first_image(contents)
  recovered = recovery.recover(image)
  expect contents_of(image) == contents and recovered.current.number() == 1
  expect recovered.other is some(other) and other.is_intact() and not recovered.fell_back()
}

test "a small change to a large file writes one data page, and the table" {
  var contents = noise(300 * page_size, 1), image = first_image(contents)
  contents[500_000] ^= 1
  expect plan_for(image, contents).writes.size == 1 + 2
  commit(edit image, contents)
  expect contents_of(image) == contents
}

test "space is reused once neither header reaches it" {
  var image = first_image("first")
  for round in 0..50 {
    commit(edit image, "round {round}")
    expect image.bytes.size <= (header_pages + 3 * 2) * page_size
  }
}

test "a commit after a fallback outranks the damaged generation, and spares its pages" {
  var image = first_image("one")
  commit(edit image, "two")
  images.damage(edit image.bytes, 4)
  expect contents_of(image) == "one".bytes

  plan = plan_for(image, "three")
  expect plan.slot == :b and plan.header.generation == 3
  expect plan.writes.map(write => write.page) == [6, 7]
}

test "a generation that was cut off stays lost when an unfinished commit fills the gap" {
  var image = first_image("one")
  commit(edit image, "two")
  image.bytes.truncate(image.bytes.size - 1)

  plan = plan_for(image, "three")
  images.begin_commit(edit image, plan)
  images.apply(edit image, plan.writes)
  expect images.outcome(image) == "one, fell back"
}

test "the highest generation number can't be followed" {
  var image = first_image("one")
  last = plan_for(image, "two")
  images.commit(edit image, Plan {
    ..last,
    header: Header { ..last.header, generation: u64.max_value() },
  })

  expect plan_for(image, "three") fails NoHigherGeneration {}
}

type Amount = Int where 0 <= it <= 9000
type Ending = finished | before_header(written: u8) | torn_header
data Edit { at: u16, removed: Amount, inserted: Amount, ending: Ending }

// The model is just the contents of the last two commits that finished.
test "both generations survive any run of finished and unfinished commits" (edits: List<Edit>) {
  var current = noise(10_000, 0), previous: List<u8>? = current, image = first_image(current)
  for index, step in edits.first_items(12) {
    at = Int(step.at) % (current.size + 1)
    rest = min(at + step.removed, current.size)
    edited = concat([current[..at], noise(step.inserted, index + 1), current[rest..]])
    plan = plan_for(image, edited)

    match step.ending {
      :finished => {
        commit(edit image, edited)
        previous = replace(edit current, edited)
      }
      :before_header(written) => {
        images.begin_commit(edit image, plan)
        for i, write in plan.writes {
          if (written >> (i % 8)) % 2 == 1 { images.apply(edit image, [write]) }
        }
      }
      :torn_header => {
        images.commit(edit image, plan)
        images.damage(edit image.bytes, plan.slot.page)
        previous = none
      }
    }

    expect contents_of(image) == current
    expect recovery.recover(image).fell_back() == (previous is none)

    var without_current = copy image
    images.damage(edit without_current.bytes, recovery.recover(image).current.slot.page)
    expect (some(contents_of(without_current)) catch _ { none }) == previous
  }
}
