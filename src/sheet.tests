import ./selection { Selection }
import ./wording

fn deletion(line: Int, cue: cues.Number) -> Line {
  Line { number: line, wanted: :delete(Selection.one(cue)) }
}

test "blanks, comments and line ends are ignored, but their lines count" {
  expect parse("\u{feff}# Act one\r\n\r\n \tdelete\t 1 \r\n \t\ndelete 2# a # b\ndelete 3").lines
    == [deletion(3, 1), deletion(5, 2), deletion(6, 3)]
  expect parse("\u{feff}\r\r\r\n\n\rdelete 1\r").lines == [deletion(6, 1)]
  expect parse(each("", "\n", "\r", "\u{feff}", " \t\r\n# add 1")) fails Problem.no_edits
}

table LineEnd | text: Str {
  lf          | "\n"
  cr_lf       | "\r\n"
  cr          | "\r"
}

type Content = blank | comment | deletion | deletion_and_comment | nonsense
data Row { content: Content, remark: List<u8>, end: LineEnd }

fn Row.bytes(self) -> List<u8> {
  remark = @remark.filter(byte => byte != '\n' and byte != '\r')
  match @content {
    :blank => []
    :comment => concat(["#", remark])
    :deletion => concat(["delete 1"])
    :deletion_and_comment => concat(["delete 1 #", remark])
    :nonsense => concat(["nonsense"])
  }
}

test "each line is found under its number, whichever ends the lines have" (
  rows: List<Row>,
  has_last_end: Bool,
) {
  var text = List<u8>(), expected = List<Line>(), malformed: Int? = none
  for index, row in rows {
    text.extend(row.bytes())

    // A carriage return and then a line feed would be one line end, and not two.
    end = if row.end is :lf and text.ends_with("\r") { LineEnd.cr_lf } else { row.end }
    if has_last_end or index < rows.size - 1 { text.extend(end.text) }
    if row.content is :deletion | :deletion_and_comment { expected.push(deletion(index + 1, 1)) }
    if row.content is :nonsense and malformed is none { malformed = index + 1 }
  }

  answer = parse(text) catch e {
    match malformed {
      some(first) => expect e is :malformed(number, _) and number == first
      none => expect e is :no_edits and expected.is_empty()
    }

    return
  }

  expect malformed is none and answer.lines == expected
}

test "only a comment may hold bytes that aren't UTF-8" {
  stray: [u8; 1] = [each(0x80, 0xc3, 0xe9, 0xf0, 0xff)]
  expect parse(concat(["# caf", stray, "\ndelete 1"])).lines == [deletion(2, 1)]
  expect parse(concat(["\ndelete 1", stray, "# one"])) fails Problem.malformed(2, _)
}

test "a line that isn't an edit, as it would be typed, is malformed" {
  line = each(
    "init",
    "list",
    "verify",
    "apply -",
    "undo",
    "help",
    "--help",
    "add 1 -h",
    "--",
    "ADD 1",
    "show add 1",
    "add",
    "add 1-2",
    "add 1 1=101",
    "add 1 1=5 1=6",
    "add 1 --fade",
    "delete 2-1",
    "move 1",
    "add\u{c}1",
    "add\u{a0}1",
    "add 1\u{0}",
  )
  expect parse("add 9\n{line}\nnonsense") fails Problem.malformed(2, _)
}

test "a listed cue has the form that list prints, and follows the rules of add" {
  rest = each("", "1", "1 fade 3s", "1 1=5", "1 fade 3 1=5", "1 fade s 1=5", "1 --fade 3s 1=5")
  expect parse("cue {rest}") fails Problem.malformed(1, _)
  for number in ["-1", "1-2", "0.0001", "x", "9223372036854775.808"] {
    expect parse("cue {number} fade 3s 1=5") fails Problem.malformed(1, _)
    expect parse("cue 1 fade {number}s 1=5") fails Problem.malformed(1, _)
  }

  for look in ["0=5", "1=101", "1=0 01=5", "blackout 1=5", "1=5 blackout", "1=5 --fade 2"] {
    expect parse("cue 1 fade 3s {look}") fails Problem.malformed(1, _)
  }
}

test "a listed cue replaces all of the one that had its number" {
  stack = parse("add 1 --fade 9 1=10 2=20\ncue 1 fade 0s 2=0 3=30").applied_to(Stack.new())
  expect stack.cues == [cues.Cue { number: 1, fade: 0, levels: Map.of_pairs([(3, 30)]) }]
}

test "any show's listing loads as just those cues" (first: cues.Cue, others: List<cues.Cue>) {
  var show = Stack.new()
  for cue in others + [first] { show.set(cue.number, cue.fade, cue.levels) }
  listing = show.cues.map(wording.cue_line).join("\n")
  expect parse(listing).applied_to(Stack.new()) == show
}

test "no bytes hide a malformed line, or spoil a comment" (junk: List<u8>) {
  expect parse(concat([junk, "\nlist"])) fails Problem.malformed(_, _)
  expect parse(concat([
    "#",
    junk.filter(byte => byte != '\n' and byte != '\r'),
    "\ndelete 1",
  ])).lines == [deletion(2, 1)]
}
