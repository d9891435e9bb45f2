// The cue stack and the edits to it. This module knows nothing about pages or files.
import bytes { Bytes }

pub type Thousandths = Decimal(3)

// A number has a fraction so that a cue can go between two others, as 1.5 does.
pub type Number = Thousandths where it >= 0, "can't be negative"
pub type Seconds = Thousandths where it >= 0, "can't be negative"
pub type Channel = Int where it >= 1
pub type Percent = u8 where it <= 100
pub type Levels = Map<Channel, Percent>

// One lighting look. A channel that isn't in `levels` is dark.
pub data Cue { number: Number, fade: Seconds, levels: Levels }

pub type Stack { pub readonly cues: List<Cue> = [] }
  // The cues are in playing order, and no two have the same number.
  claim every i in 1..@cues.size { @cues[i - 1].number < @cues[i].number }

Stack is Bytes { is_saved = true }

pub type Refusal = taken(Number) | missing(Number)

pub data Edit { number: Number, action: Action }

pub type Action =
  | add(fade: Seconds, levels: Levels)
  | change(fade: Seconds?, levels: Levels)
  | delete

pub fn Stack.new() -> Stack { Stack {} }

pub fn Stack.encode(self) -> List<u8> { bytes.encode(self) }

pub fn decode(saved: [u8]) -> Stack? { bytes.try_decode<Stack>(saved) }

pub proof fn a_stack_reads_back(stack: Stack) { claim decode(stack.encode()) == stack }

pub fn Cue.level(self, channel: Channel) -> Percent { @levels.get(channel) else 0 }

// Sets the named channels, and leaves the others as they are.
fn Cue.set_levels(edit self, levels: Levels) {
  claim @number == old @number and @fade == old @fade
  claim every channel: Channel {
    @level(channel) == (levels.get(channel) else (old self).level(channel))
  }

  for channel, level in levels {
    if level == 0 { _ = @levels.swap_remove(channel) } else { @levels[channel] = level }
  }
}

fn Stack.position(self, number: Number) -> Int? { @cues.find_where(cue => cue.number == number) }

pub fn Stack.add(edit self, number: Number, fade: Seconds, levels: Levels) {
  claim fails == (old @cues).any(cue => cue.number == number)
  claim if fails { identical(self, old self) }
  claim if succeeds {
    any at in 0..@cues.size {
      identical(@cues[..at] + @cues[at + 1..], old @cues)
        and @cues[at].number == number
        and @cues[at].fade == fade
        and every channel: Channel { @cues[at].level(channel) == (levels.get(channel) else 0) }
    }
  }

  if @position(number) is not none { fail Refusal.taken(number) }
  var cue = Cue { number, fade, levels: Map() }
  cue.set_levels(levels)
  at = @cues.find_where(other => other.number > number) else @cues.size
  @cues.insert(at, cue)
}

// Changes the fade if one is given, and the named channels.
pub fn Stack.change(edit self, number: Number, fade: Seconds?, levels: Levels) {
  claim succeeds == (old @cues).any(cue => cue.number == number)
  claim if fails { identical(self, old self) }
  claim @cues.size == old @cues.size
  claim every at, was in old @cues {
    if was.number == number {
      @cues[at].number == number
        and @cues[at].fade == (fade else was.fade)
        and every channel: Channel {
          @cues[at].level(channel) == (levels.get(channel) else was.level(channel))
        }
    } else {
      identical(@cues[at], was)
    }
  }

  at = @position(number) else fail Refusal.missing(number)
  edit cue = @cues[at]
  cue.fade = fade else cue.fade
  cue.set_levels(levels)
}

pub fn Stack.delete(edit self, number: Number) {
  claim succeeds == (old @cues).any(cue => cue.number == number)
  claim if fails { identical(self, old self) }
  claim every at, was in old @cues {
    if was.number == number { identical(@cues, (old @cues)[..at] + (old @cues)[at + 1..]) }
  }

  at = @position(number) else fail Refusal.missing(number)
  _ = @cues.remove(at)
}

// The cue is the one that the action asks for, given the one that had its number before.
spec fn is_outcome(action: Action, was: Cue?, cue: Cue?) -> Bool {
  match action {
    :add(fade, levels) => cue is some(added)
      and added.fade == fade
      and every channel: Channel { added.level(channel) == (levels.get(channel) else 0) }
    :change(fade, levels) => cue is some(changed)
      and was is some(before)
      and changed.fade == (fade else before.fade)
      and every channel: Channel {
        changed.level(channel) == (levels.get(channel) else before.level(channel))
      }
    :delete => cue is none
  }
}

spec fn Stack.cue(self, number: Number) -> Cue? { @cues.first_where(cue => cue.number == number) }

pub fn edited(take stack: Stack, wanted: Edit) -> Stack fails Refusal {
  spec was = (old stack).cue(wanted.number)
  claim succeeds == ((was is none) == (wanted.action is :add(_, _)))
  claim if succeeds { is_outcome(wanted.action, was, result.cue(wanted.number)) }

  // No other cue is lost, changed or brought in.
  claim if succeeds {
    identical(
      result.cues.filter(cue => cue.number != wanted.number),
      (old stack).cues.filter(cue => cue.number != wanted.number),
    )
  }

  match wanted.action {
    :add(fade, levels) => stack.add(wanted.number, fade, levels)
    :change(fade, levels) => stack.change(wanted.number, fade, levels)
    :delete => stack.delete(wanted.number)
  }

  stack
}
