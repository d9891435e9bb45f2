// Levels as they're typed on the command line, such as 12=75.
import ./cues { Channel, Levels, Percent }

pub data Assignment { channel: Channel, level: Percent }

Assignment is Shown {
  fn text(self) -> Text { "{@channel}={@level}" }
}

pub Assignment is FromText {
  misfit = "must be CHANNEL=PERCENT, with a channel from 1 and a percent from 0 to 100"

  fn read(text: Str) -> Assignment? {
    (channel, some(level)) = text.cut('=') else return none
    Assignment {
      channel: try Channel.of(try channel.parse_digits(10)),
      level: try Percent.of(try level.parse_digits(10)),
    }
  }
}

// A channel that's named twice is probably a slip for another.
pub type Assignments = List<Assignment>
  where by_channel(it).size == it.size, "can't name a channel twice"

pub fn by_channel(assignments: [Assignment]) -> Levels {
  Map.of(assignments, each => (each.channel, each.level))
}
