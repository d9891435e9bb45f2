// Pages that the disk can't read.
import server/scenarios { CommandResult, run_command, write_file }
import ../layout {
  free_data, newer_data, newer_header, newer_table, older_data, older_header, page_count,
}
import ../main {
  both_cues, damage, first_cue, run_on_bad_disk, show_bytes, stopped, with_bad_sectors,
}
import ../pages { page_size }

fn read_warning(named: Str) -> Text {
  "cues: warning: the disk can't read {named}; copy the show to a sound disk\n"
}

test "a bad sector that nothing uses only brings a warning" with scenarios {
  with_bad_sectors([free_data], () => {
    stderr = read_warning("page 2")
    expect run_on_bad_disk("show list") == CommandResult { stdout: both_cues, stderr }
    expect run_on_bad_disk("show verify") == CommandResult {
      stdout: "current: generation 3 (header A) passes, with 2 cues\nother:   generation 2 (header B) passes\n",
      stderr,
    }
  })
}

test "a bad sector in one generation leaves the other" with scenarios {
  (page, stdout, falls_back) = each(
    (older_data, both_cues, false),
    (older_header, both_cues, true),
    (newer_header, first_cue, true),
    (newer_data, first_cue, true),
    (newer_table, first_cue, true),
  )
  with_bad_sectors([page], () => {
    listing = run_on_bad_disk("show list")
    expect listing.exit_code == 0 and listing.stdout == stdout
    expect listing.stderr.starts_with(read_warning("page {page}"))
    expect listing.stderr.contains("falling back") == falls_back
    expect run_on_bad_disk("show verify").exit_code == 3
  })
}

test "bad sectors in both generations are named, and then the file is refused" with scenarios {
  with_bad_sectors([newer_data, older_data], () => {
    expect run_on_bad_disk(each("show list", "show verify")) == CommandResult {
      exit_code: 4,
      stderr: read_warning("pages 4, 6")
        + "cues: refusing to open show: neither generation passes: generation 3 (header A) is damaged at page 6, and generation 2 (header B) is damaged at page 4\n",
    }
  })
}

test "an edit stops at a bad sector, even one that nothing uses" with scenarios {
  with_bad_sectors([free_data], () => {
    before = show_bytes()
    expect run_on_bad_disk(each("show add 3", "show change 1 1=5", "show delete 1", "show undo"))
      == stopped(1, "the edit wasn't saved: the disk can't read page 2")
    expect show_bytes() == before
  })
}

// This tries every set of the show's pages.
test "whichever pages can't be read, they're named, readers take them for damage and edits stop"
    with scenarios {
  set_time_limit(120s)
  chosen = each(1..(1 << page_count))
  bad_pages = List.filled_by(page_count, page => page).filter(page => ((chosen >> page) & 1) == 1)
  noun = if bad_pages.size == 1 { "page" } else { "pages" }
  named = "{noun} {bad_pages.map(page => "{page}").join(", ")}"
  with_bad_sectors(bad_pages, errors_pass: each(false, true), () => {
    before = show_bytes()
    expect run_on_bad_disk("show add 3")
      == stopped(1, "the edit wasn't saved: the disk can't read {named}")
    readers = ["show list", "show verify"]
    answers = readers.map(reader => run_on_bad_disk(reader))
    expect show_bytes() == before

    for page in bad_pages { damage(page) }
    for index, reader in readers {
      if_damaged = run_command(reader)
      expect answers[index]
        == CommandResult { ..if_damaged, stderr: read_warning(named) + if_damaged.stderr }
    }
  })
}

test "a long run of bad sectors is named in full, up to a last page that's cut short"
    with scenarios {
  bad_pages = List.filled_by(400, index => page_count + index)
  named = "pages {bad_pages.map(page => "{page}").join(", ")}"
  with_bad_sectors(bad_pages, () => {
    write_file("show", concat([show_bytes(), List.filled(399 * page_size + 100, u8(0))]))
    expect run_on_bad_disk("show list")
      == CommandResult { stdout: both_cues, stderr: read_warning(named) }
    expect run_on_bad_disk("show add 3")
      == stopped(1, "the edit wasn't saved: the disk can't read {named}")
  })
}
