// A text of edits, one to a line, which are made together or not at all.
import cli
import ./command { Command }
import ./cues { Cue, Edit, Refusal, Stack }
import ./levels { Assignment, Assignments }

// Lines count from 1, including those that are ignored.
pub data Line { number: Int, wanted: Edit }

pub data Sheet { lines: List<Line> }

pub type Problem =
  | malformed(line: Int, reason: Text)
  | refused(line: Int, reason: Refusal)
  | no_edits

data Malformed { reason: Text }

const separators = ascii_set(" \t")

// `lines` takes care of LF and CR LF, so any CR that's left is a line end by itself.
fn lines_of(text: Str) -> List<Str> { text.lines().flat_map(line => line.split('\r').list()) }

pub fn parse(text: [u8]) -> Sheet fails Problem {
  // A byte that isn't UTF-8 does no harm in a comment, and anywhere else it spoils its word.
  decoded = text.utf8_lossy()
  var lines = List<Line>()
  for index, line in lines_of(decoded) {
    (content, _) = line.cut('#')
    words = content.split_in(separators).filter(word => not word.is_empty())
    if words.is_empty() { continue }
    number = index + 1
    wanted = parse_edit(words) catch e { fail Problem.malformed(number, e.reason) }
    lines.push(Line { number, wanted })
  }

  if lines.is_empty() { fail Problem.no_edits }
  Sheet { lines }
}

fn parse_edit(words: [Str]) -> Edit fails Malformed {
  if words is ["cue", ..] { parse_listed_cue(words) } else { parse_command(words) }
}

// For example, "cue 1.5  fade 3s  1=100 2=50".
fn parse_listed_cue(words: [Str]) -> Edit fails Malformed {
  ["cue", number_word, "fade", fade_word, _, ..] = words
    else fail Malformed { reason: "expected cue NUMBER fade SECONDSs, and then levels or blackout" }
  rule = "must be a number from 0 with at most 3 decimal places"
  number = cues.read_number(number_word) else fail Malformed { reason: "the cue {rule}" }
  fade = read_fade(fade_word) else fail Malformed { reason: "the fade {rule}, and then s" }
  :set(number, fade, parse_look(words[4..]))
}

fn read_fade(word: Str) -> cues.Seconds? { cues.read_number(try word.strip_suffix("s")) }

fn parse_look(words: [Str]) -> cues.Levels fails Malformed {
  if words is ["blackout"] { return Map() }
  given = words.map(word => {
    Assignment.read(word) else fail Malformed { reason: "a level {Assignment.misfit}" }
  })

  levels.by_channel(Assignments.of(given)
    else fail Malformed { reason: "can't name a channel twice" })
}

fn parse_command(words: [Str]) -> Edit fails Malformed {
  // Asking for help is no more an edit than `list` is.
  not_an_edit = "expected add, change, delete, move, copy or cue"
  typed = cli.parse<Command<Text>>("cues", words) catch e {
    if e.reason is :help { fail Malformed { reason: not_an_edit } }
    fail Malformed { reason: "{e}".trim_prefix("cues: ") }
  }

  typed.as_edit() else fail Malformed { reason: not_an_edit }
}

// Each line acts on what the last one left, and the first that's refused refuses them all.
spec fn after_lines(lines: [Line], start: Stack) -> Stack fails Problem {
  last = lines.last() else return start
  before = after_lines(lines[..lines.size - 1], start)
  cues.edited(before, last.wanted) catch e { fail Problem.refused(last.number, e) }
}

// The lines are what `list` prints of these cues, once they've been parsed.
spec fn is_listing(lines: [Line], listed: [Cue]) -> Bool {
  lines.size == listed.size and every i, cue in listed {
    lines[i].wanted is :set(number, fade, look)
      and is_alike(Cue { number, fade, levels: look }, cue)
  }
}

spec fn is_alike(a: Cue, b: Cue) -> Bool {
  a.number == b.number
    and a.fade == b.fade
    and every channel: cues.Channel { a.level(channel) == b.level(channel) }
}

spec fn are_alike(a: [Cue], b: [Cue]) -> Bool {
  a.size == b.size and every i, cue in a { is_alike(cue, b[i]) }
}

pub fn Sheet.applied_to(self, take stack: Stack) -> Stack fails Problem {
  claim if succeeds {
    after_lines(@lines, old stack) returns expected and identical(result, expected)
  }

  claim if fails problem {
    any count in 1..=@lines.size { after_lines(@lines[..count], old stack) fails problem }
  }

  // From an empty stack, a show's listing gives exactly its cues.
  claim every show: Stack {
    if (old stack).cues.is_empty() and is_listing(@lines, show.cues) {
      succeeds and are_alike(result.cues, show.cues)
    }
  }

  for done, line in @lines {
    invariant after_lines(@lines[..done], old stack) returns expected and identical(stack, expected)
    invariant every show: Stack {
      if (old stack).cues.is_empty() and is_listing(@lines, show.cues) {
        are_alike(stack.cues, show.cues[..done])
      }
    }

    stack = cues.edited(stack, line.wanted) catch e { fail Problem.refused(line.number, e) }
  }

  stack
}
