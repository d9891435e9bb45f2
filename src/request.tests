// Compares edits and sheets, from their text to their messages, with a plain model.
import ./looks { Look }

// The model counts in halves, and has so few numbers that cues often meet.
type Half = Int where 0 <= it <= 7
type Small = Int where 0 <= it <= 2
type Verb = add | cue | change | delete | move | duplicate
data Step { verb: Verb, from: Half, width: Half?, to: Half, fade: Small?, levels: [Small?; 2] }
type Model = Map<Int, Look>
data Refused { message: Text }

const channels: List<Int> = [1, 2]

fn shown(half: Int) -> Text {
  if half % 2 == 0 { "{half / 2}" } else { "{half / 2}.5" }
}

fn Step.line(self) -> Text {
  one = shown(@from)
  named = if @width is some(width) { "{one}-{shown(@from + width)}" } else { one }
  fade = if @fade is some(seconds) { " --fade {seconds}" } else { "" }
  var given = ""
  for i, entry in @levels {
    if entry is some(level) { given.add(" {channels[i]}={level}") }
  }

  match @verb {
    :add => "add {one}{fade}{given}"
    :cue => "cue {one} fade {@fade else 0}s {if given.is_empty() { "blackout" } else { given }}"
    :change => "change {named}{given}{fade}"
    :delete => "delete {named}"
    :move => "move {named} {shown(@to)}"
    :duplicate => "copy {named} {shown(@to)}"
  }
}

fn Step.look_after(self, take look: Look) -> Look {
  given = @levels.map(entry => entry.map(level => Int(level)))
  look.after(@fade.map(seconds => "{seconds}"), channels, given)
}

fn Step.model_after(self, before: Model) -> Model {
  if @verb is :change and @fade is none and @levels.all(level => level is none) {
    fail Refused { message: "a change needs a fade or a level" }
  }

  var after = copy before
  if @verb is :add and before.has(@from) {
    fail Refused { message: "there's already a cue {shown(@from)}" }
  }

  if @verb is :add | :cue {
    after[@from] = @look_after(Look {})
    return after
  }

  last = @from + (@width else 0)
  named = before.keys().filter(half => @from <= half <= last).sorted()
  if named.is_empty() {
    what = if @width is none { shown(@from) } else { "from {shown(@from)} to {shown(last)}" }
    fail Refused { message: "there's no cue {what}" }
  }

  if @verb is :delete | :move { after.retain((half, _) => not named.has(half)) }
  for half in named {
    look = before.get(half) else panic("it's one of the keys")
    if @verb is :change { after[half] = @look_after(look) }
    if @verb is :move | :duplicate {
      target = half + @to - @from
      if after.has(target) {
        fail Refused { message: "there's already a cue {shown(target)}" }
      }

      after[target] = look
    }
  }

  after
}

fn listing_of(model: Model) -> List<Text> {
  model.entry_list()
    .sorted_by(entry => entry.key)
    .map(entry => entry.value.listed(shown(entry.key)))
}

// The listing, or else the message.
fn outcome_of(text: Str) -> List<Text> {
  stack = sheet.parse(text).applied_to(Stack.new()) catch e { return [wording.sheet_problem(e)] }
  stack.cues.map(wording.cue_line)
}

test "sheets agree with a plain model" (opening: [Step; 4], steps: List<Step>) {
  var model: Model = Map(), text = ""
  for step in opening.map(each => Step { ..each, verb: :cue }) + steps.first_items(30) {
    longer = "{text}{step.line()}\n"
    model = step.model_after(model) catch e {
      // A later line that would be refused too isn't the one that's reported.
      expect outcome_of("{longer}delete 999") == ["line {longer.lines().size}: {e.message}"]
      continue
    }

    text = longer
    expect outcome_of(text) == listing_of(model)
  }
}
