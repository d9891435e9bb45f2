// Shows that the first version of the program wrote.
import codec
import server/scenarios { run_command, write_file }
import ../main { printed, with_tool }
import ../pages

// A file that the first version wrote, a page at a time and without the padding.
const first_version: List<Text> = [
  "d0fdc62299ee1bfb4355455354414b31030000000000000007000000200000008c386e0bdef6693e",
  "f0168c3d725d58a94355455354414b3102000000000000000500000020000000ca9d98de5470bd94",
  "8189e760",
  "00000000000000000000000000000000020000000400000038ed77f13ee9c9dc",
  "8189e7a103ad17766b7e756401186402183219e80319b80b",
  "00000000000000000000000000000000040000001800000079cc31dd108f6f95",
  "8189e7a203ad17766b7e756401186402183219e80319b80b62192c01184b19dc0518fa",
  "000000000000000000000000000000000600000023000000060525f675f2f098",
]

fn write_first_version() {
  write_file("show", first_version.flat_map(page => {
    pages.padded(codec.from_hex(page) else panic("the page is hex"))
  }))
}

test "a file from the first version still opens, and can be edited" with scenarios {
  with_tool(() => {
    write_first_version()
    expect run_command("show verify").exit_code == 0
    expect run_command("show add 2") == printed("added cue 2 (generation 4)\n")
    expect run_command("show list") == printed(
      "cue 1  fade 3s  1=100 2=50\ncue 1.5  fade 0.25s  300=75\ncue 2  fade 0s  blackout\n"
    )
  })
}

test "an edit that the first version made can be undone" with scenarios {
  with_tool(() => {
    write_first_version()
    expect run_command("show undo") == printed("restored generation 2 with 1 cue (generation 4)\n")
    expect run_command("show list") == printed("cue 1  fade 3s  1=100 2=50\n")
  })
}
