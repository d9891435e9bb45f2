// The cue stack and the edits to it. This module knows nothing about pages or files.
import bytes { Bytes }
import ./selection { Selection }

pub type Thousandths = Decimal(3)

// A number has a fraction so that a cue can go between two others, as 1.5 does.
pub type Number = Thousandths where it >= 0, "can't be negative"
pub type Seconds = Thousandths where it >= 0, "can't be negative"
pub type Channel = Int where it >= 1
pub type Percent = u8 where it <= 100
pub type Levels = Map<Channel, Percent>

pub fn read_number(text: Str) -> Number? { Number.of(try Thousandths.read(text)) }

// One lighting look. A channel that isn't in `levels` is dark.
pub data Cue { number: Number, fade: Seconds, levels: Levels }

pub type Stack { pub readonly cues: List<Cue> = [] }
  // The cues are in playing order, and no two have the same number.
  claim every i in 1..@cues.size { @cues[i - 1].number < @cues[i].number }

Stack is Bytes { is_saved = true }

pub type Refusal =
  | taken(Number)
  | missing(Selection)
  | too_large(Number)  // this cue's new number couldn't be held

pub type Edit =
  | add(number: Number, fade: Seconds, levels: Levels)
  | set(number: Number, fade: Seconds, levels: Levels)  // add a cue, or replace all of it
  | change(named: Selection, fade: Seconds?, levels: Levels)
  | delete(named: Selection)
  | renumber(named: Selection, to: Number, originals: Originals)

// A move drops the cues that it renumbers from their old places, and a copy keeps them.
pub type Originals = dropped | kept

pub fn Stack.new() -> Stack { Stack {} }

pub fn Stack.encode(self) -> List<u8> { bytes.encode(self) }

pub fn decode(saved: [u8]) -> Stack? { bytes.try_decode<Stack>(saved) }

pub proof fn a_stack_reads_back(stack: Stack) { claim decode(stack.encode()) == stack }

pub fn Cue.level(self, channel: Channel) -> Percent { @levels.get(channel) else 0 }

// Sets the named channels, and leaves the others as they are.
fn Cue.set_levels(edit self, levels: Levels) {
  claim @number == old @number and @fade == old @fade
  claim every channel: Channel {
    @level(channel) == (levels.get(channel) else (old self).level(channel))
  }

  for channel, level in levels {
    if level == 0 { _ = @levels.swap_remove(channel) } else { @levels[channel] = level }
  }
}

// Where the cue with this number is, or would go.
fn Stack.place(self, number: Number) -> Size {
  claim result <= @cues.size
  claim every at, cue in @cues { (at < result) == (cue.number < number) }

  @cues.partition_point(cue => cue.number < number)
}

fn Stack.has(self, number: Number) -> Bool {
  claim result == @cues.any(cue => cue.number == number)

  @cues.get(@place(number)) is some(cue) and cue.number == number
}

// Where the named cues start and end.
fn Stack.span(self, named: Selection) -> (Size, Size) {
  claim succeeds == @cues.any(cue => named.has(cue.number))
  claim if fails { fails Refusal.missing(named) }
  claim if succeeds {
    result.0 < result.1 <= @cues.size
      and every at, cue in @cues { (result.0 <= at < result.1) == named.has(cue.number) }
  }

  start = @place(named.first)
  end = @cues.partition_point(cue => cue.number <= named.last)
  if start == end { fail Refusal.missing(named) }
  (start, end)
}

pub fn Stack.add(edit self, number: Number, fade: Seconds, levels: Levels) {
  claim fails == (old @cues).any(cue => cue.number == number)
  claim if fails { identical(self, old self) }
  claim if succeeds {
    any at in 0..@cues.size {
      identical(@cues[..at] + @cues[at + 1..], old @cues)
        and @cues[at].number == number
        and @cues[at].fade == fade
        and every channel: Channel { @cues[at].level(channel) == (levels.get(channel) else 0) }
    }
  }

  if @has(number) { fail Refusal.taken(number) }
  @set(number, fade, levels)
}

// Nothing is left of any cue that had this number.
pub fn Stack.set(edit self, number: Number, fade: Seconds, levels: Levels) {
  var cue = Cue { number, fade, levels: Map() }
  cue.set_levels(levels)
  at = @place(number)
  if @has(number) { @cues[at] = cue } else { @cues.insert(at, cue) }
}

spec fn is_changed(cue: Cue, was: Cue, fade: Seconds?, levels: Levels) -> Bool {
  cue.number == was.number and cue.fade == (fade else was.fade) and every channel: Channel {
    cue.level(channel) == (levels.get(channel) else was.level(channel))
  }
}

// Changes the fade if one is given, and the named channels.
pub fn Stack.change(edit self, named: Selection, fade: Seconds?, levels: Levels) {
  claim succeeds == (old @cues).any(cue => named.has(cue.number))
  claim if fails { identical(self, old self) }
  claim @cues.size == old @cues.size
  claim every at, was in old @cues {
    if named.has(was.number) {
      is_changed(@cues[at], was, fade, levels)
    } else {
      identical(@cues[at], was)
    }
  }

  (start, end) = @span(named)
  for at in start..end {
    edit cue = @cues[at]
    cue.fade = fade else cue.fade
    cue.set_levels(levels)
  }
}

pub fn Stack.delete(edit self, named: Selection) {
  claim succeeds == (old @cues).any(cue => named.has(cue.number))
  claim if fails { identical(self, old self) }
  claim every number: Number {
    identical(@cue(number), if named.has(number) { none } else { (old self).cue(number) })
  }

  (start, end) = @span(named)
  @cues.remove_range(start, end)
}

// Moves or copies the named cues, so that the selection starts at `to`.
pub fn Stack.renumber(edit self, named: Selection, to: Number, originals: Originals) {
  claim succeeds == is_allowed(:renumber(named, to, originals), old self)
  claim if fails { identical(self, old self) }
  claim if succeeds { is_renumbering(old self, self, named, to, originals) }

  (start, end) = @span(named)
  var arriving = List<Cue>()
  for at in start..end {
    invariant arriving.size == at - start
    invariant every i, arrival in arriving { is_renumbered(arrival, @cues[start + i], named, to) }

    cue = @cues[at]
    number = to.checked_add(cue.number - named.first) else fail Refusal.too_large(cue.number)
    is_vacated = originals is :dropped and named.has(number)
    if @has(number) and not is_vacated { fail Refusal.taken(number) }
    arriving.push(Cue { ..cue, number })
  }

  prove every at in start..end { is_renumbered(arriving[at - start], @cues[at], named, to) }
  if originals is :dropped { @delete(named) }
  @merge(arriving)
}

fn Stack.merge(edit self, take arriving: List<Cue>) {
  proved require every i in 1..arriving.size { arriving[i - 1].number < arriving[i].number }
  proved require every arrival in arriving {
    every cue in @cues { cue.number != arrival.number }
  }

  claim every was in old @cues {
    any cue in @cues { identical(cue, was) }
  }

  claim every was in old arriving {
    any cue in @cues { identical(cue, was) }
  }

  claim every cue in @cues {
    (any was in old @cues { identical(cue, was) })
      or any was in old arriving { identical(cue, was) }
  }

  // No number is there twice, so the sort leaves each higher than the last.
  prove @cues.all_distinct(cue => cue.number) and arriving.all_distinct(cue => cue.number)
  @cues.append(arriving)
  @cues.sort_by(cue => cue.number)
}

spec fn Stack.cue(self, number: Number) -> Cue? { @cues.first_where(cue => cue.number == number) }

// Renumbering takes this cue to that number.
spec fn lands_on(cue: Cue, named: Selection, to: Number, number: Number) -> Bool {
  named.has(cue.number) and number.units == cue.number.units + to.units - named.first.units
}

spec fn is_renumbered(cue: Cue, was: Cue, named: Selection, to: Number) -> Bool {
  lands_on(was, named, to, cue.number)
    and cue.fade == was.fade
    and identical(cue.levels, was.levels)
}

// This cue still has its number after the renumbering.
spec fn stays(cue: Cue, named: Selection, originals: Originals) -> Bool {
  originals is :kept or not named.has(cue.number)
}

// No cue is lost or overwritten, each has the fade and levels that it had, and there are no others.
spec fn is_renumbering(
  before: Stack,
  after: Stack,
  named: Selection,
  to: Number,
  originals: Originals,
) -> Bool {
  (every was in before.cues {
    (if stays(was, named, originals) {
      any cue in after.cues { identical(cue, was) }
    })
      and if named.has(was.number) {
        any cue in after.cues { is_renumbered(cue, was, named, to) }
      }
  })
    and every cue in after.cues {
      any was in before.cues {
        (stays(was, named, originals) and identical(cue, was)) or is_renumbered(cue, was, named, to)
      }
    }
}

spec fn is_allowed(wanted: Edit, stack: Stack) -> Bool {
  match wanted {
    :add(number, _, _) => stack.cue(number) is none
    :set(_, _, _) => true
    :change(named, _, _) | :delete(named) => stack.cues.any(cue => named.has(cue.number))
    :renumber(named, to, originals) => stack.cues.any(cue => named.has(cue.number))
      and every cue in stack.cues {
        if named.has(cue.number) {
          cue.number.units + to.units - named.first.units <= Int.max_value()
            and not any other in stack.cues {
              stays(other, named, originals) and lands_on(cue, named, to, other.number)
            }
        }
      }
  }
}

// `cue` is what the edit should leave at this number.
spec fn is_outcome(wanted: Edit, before: Stack, number: Number, cue: Cue?) -> Bool {
  was = before.cue(number)
  match wanted {
    :add(named, fade, levels) | :set(named, fade, levels) if named == number => cue is some(added)
      and added.fade == fade
      and every channel: Channel { added.level(channel) == (levels.get(channel) else 0) }
    :change(named, fade, levels) if named.has(number) and was is some(original) =>
      cue is some(changed) and is_changed(changed, original, fade, levels)
    :delete(named) if named.has(number) => cue is none
    :renumber(named, to, _)
      if before.cues.first_where(each => lands_on(each, named, to, number)) is some(original) =>
        identical(cue, some(Cue { ..original, number }))
    :renumber(named, _, :dropped) if named.has(number) => cue is none
    // No other cue is lost, changed or brought in.
    else => identical(cue, was)
  }
}

proof fn numbers_find_their_cues(stack: Stack) {
  claim every cue in stack.cues { identical(stack.cue(cue.number), some(cue)) }
}

proof fn renumbering_has_its_outcome(
  before: Stack,
  after: Stack,
  named: Selection,
  to: Number,
  originals: Originals,
  number: Number,
) {
  require is_renumbering(before, after, named, to, originals)
  claim is_outcome(:renumber(named, to, originals), before, number, after.cue(number))

  numbers_find_their_cues(after)
}

pub fn edited(take stack: Stack, wanted: Edit) -> Stack fails Refusal {
  claim succeeds == is_allowed(wanted, old stack)
  claim if succeeds {
    every number: Number { is_outcome(wanted, old stack, number, result.cue(number)) }
  }

  match wanted {
    :add(number, fade, levels) => stack.add(number, fade, levels)
    :set(number, fade, levels) => stack.set(number, fade, levels)
    :change(named, fade, levels) => stack.change(named, fade, levels)
    :delete(named) => stack.delete(named)
    :renumber(named, to, originals) => {
      stack.renumber(named, to, originals)
      prove every number: Number { is_outcome(wanted, old stack, number, stack.cue(number)) } by {
        renumbering_has_its_outcome(old stack, stack, named, to, originals, number)
      }
    }
  }

  stack
}
