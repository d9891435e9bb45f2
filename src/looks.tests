// A cue as the tests' plain models keep it. Nothing here may come from the program's own code.

// The fade is as `list` prints it. `levels` has each channel that has been given, even a dark one.
pub data Look { fade: Text = "0", levels: Map<Int, Int> = Map() }

// `levels` has an entry for each of `channels`, which is none unless the edit names it.
pub fn Look.after(take self, fade: Text?, channels: [Int], levels: [Int?]) -> Look {
  @fade = fade else @fade
  for i, given in levels {
    if given is some(level) { @levels[channels[i]] = level }
  }

  self
}

// The line that `list` prints for a cue with this look.
pub fn Look.listed(self, number: Str) -> Text {
  var lit = ""
  for entry in @levels.entry_list().sorted_by(entry => entry.key) {
    if entry.value > 0 { lit.add(" {entry.key}={entry.value}") }
  }

  if lit.is_empty() { lit = " blackout" }
  "cue {number}  fade {@fade}s {lit}"
}
