import ./selection { Selection }

fn deletion(line: Int, cue: cues.Number) -> Line {
  Line { number: line, wanted: :delete(Selection.one(cue)) }
}

test "blanks, comments and line ends are ignored, but their lines count" {
  expect parse("\u{feff}# Act one\r\n\r\n \tdelete\t 1 \r\n \t\ndelete 2# a # b\ndelete 3").lines
    == [deletion(3, 1), deletion(5, 2), deletion(6, 3)]
  expect parse(each("", "\n", "\u{feff}", " \t\r\n# add 1")) fails Problem.no_edits
}

test "only a comment may hold bytes that aren't UTF-8" {
  stray: [u8; 1] = [each(0x80, 0xc3, 0xe9, 0xf0, 0xff)]
  expect parse(concat(["# caf", stray, "\ndelete 1"])).lines == [deletion(2, 1)]
  expect parse(concat(["\ndelete 1", stray, "# one"])) fails Problem.malformed(2, _)
}

test "a line that isn't an edit, as it would be typed, is malformed" {
  line = each(
    "init",
    "list",
    "verify",
    "apply -",
    "help",
    "--help",
    "add 1 -h",
    "--",
    "ADD 1",
    "show add 1",
    "add",
    "add 1-2",
    "add 1 1=101",
    "add 1 1=5 1=6",
    "add 1 --fade",
    "delete 2-1",
    "move 1",
    "add\u{c}1",
    "add\u{a0}1",
    "add 1\radd 2",
    "add 1\u{0}",
  )
  expect parse("add 9\n{line}\nnonsense") fails Problem.malformed(2, _)
}

test "any bytes give edits or a problem" (text: List<u8>) {
  found = parse(text) catch _ { return }
  expect not found.lines.is_empty()
}
