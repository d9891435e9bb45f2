// Compares runs of single edits and undos with a plain model.
import server/scenarios { run_command }
import ../cues
import ../looks { Look }
import ../main { empty_change, printed, stopped, with_tool }

// There are few cues and channels, so that steps often name the same ones. As text, 10 would sort
// before 9.
type Index = Int where 0 <= it <= 2
const numbers: List<Text> = ["0.005", "9", "10"]
const channels: List<Int> = [1, 9, 10]
const fades: List<Text> = ["0", "0.25", "30"]

type Verb = add | change | delete
data Step { verb: Verb, cue: Index, fade: Index?, levels: [cues.Percent?; 3], undos_after: Index }

fn Step.arguments(self) -> Text {
  var line = "show {@verb.name} {numbers[@cue]}"
  if @verb is :delete { return line }
  if @fade is some(fade) { line.add(" --fade {fades[fade]}") }
  for i, given in reverse @levels {
    if given is some(level) { line.add(" {channels[i]}={level}") }
  }

  line
}

fn Step.look_after(self, before: Look?) -> Look? {
  if @verb is :delete { return none }
  look = copy before else Look {}
  given = @levels.map(entry => entry.map(level => Int(level)))
  look.after(@fade.map(fade => fades[fade]), channels, given)
}

fn listing_of(model: [Look?]) -> Text {
  var listing = ""
  for cue, entry in model {
    if entry is some(look) { listing.add("{look.listed(numbers[cue])}\n") }
  }

  listing
}

test "the commands agree with a plain model" (steps: List<Step>) with scenarios {
  with_tool(() => {
    expect run_command("show init").exit_code == 0
    var model: List<Look?> = [none, none, none], generation = 1
    var earlier = copy model
    for step in steps.first_items(12) {
      number = numbers[step.cue]
      answer = run_command(step.arguments())
      if step.verb is :change and step.fade is none and step.levels.all(level => level is none) {
        expect answer == stopped(2, "{empty_change} (see --help)")
      } else if step.verb is :add and model[step.cue] is not none {
        expect answer == stopped(1, "there's already a cue {number}")
      } else if step.verb is not :add and model[step.cue] is none {
        expect answer == stopped(1, "there's no cue {number}")
      } else {
        earlier = copy model
        model[step.cue] = step.look_after(model[step.cue])
        generation += 1
        done = match step.verb {
          :add => "added"
          :change => "changed"
          :delete => "deleted"
        }

        expect answer == printed("{done} cue {number} (generation {generation})\n")
      }

      expect run_command("show list") == printed(listing_of(model))
      for _ in 0..step.undos_after {
        if generation == 1 {
          expect run_command("show undo") == stopped(1, "there's nothing to undo")
        } else {
          swap(edit model, edit earlier)
          count = ["0 cues", "1 cue", "2 cues", "3 cues"][model.count(look => look is not none)]
          restored = "restored generation {generation - 1} with {count}"
          generation += 1
          expect run_command("show undo") == printed("{restored} (generation {generation})\n")
        }

        expect run_command("show list") == printed(listing_of(model))
      }
    }
  })
}
