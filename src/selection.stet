// The cues that an edit names: one number, such as 12, or a range, such as 10-19.
import ./cues { Number, read_number }

// Both ends are included. 5-5 has the same cue as 5, but its messages are a range's.
pub data Selection { first: Number, last: Number, is_range: Bool }
  where first <= last, is_range or first == last

pub fn Selection.one(number: Number) -> Selection {
  Selection { first: number, last: number, is_range: false }
}

pub fn Selection.has(self, number: Number) -> Bool { @first <= number <= @last }

Selection is Shown {
  fn text(self) -> Text {
    if @is_range { "{@first}-{@last}" } else { "{@first}" }
  }
}

pub Selection is FromText {
  misfit =
    "must be a number from 0 with at most 3 decimal places, or a range A-B with A no higher than B"

  fn read(text: Str) -> Selection? {
    if read_number(text) is some(number) { return Selection.one(number) }

    // A number may have a dash of its own, as 1e-2 does, so each is tried.
    for at, byte in text.bytes {
      if byte == '-'
          and read_number(text[..at]) is some(first)
          and read_number(text[at + 1..]) is some(last)
          and first <= last {
        return Selection { first, last, is_range: true }
      }
    }

    none
  }
}
