fn numbers(stack: Stack) -> List<Number> { stack.cues.map(cue => cue.number) }

test "cues are kept in the order of their numbers" {
  var stack = Stack.new()
  stack.add(10, 0, Map())
  stack.add(1, 0, Map())
  stack.add(2, 0, Map())
  stack.add(1.5, 0, Map())
  expect numbers(stack) == [1, 1.5, 2, 10]

  stack.delete(Selection.one(2))
  expect numbers(stack) == [1, 1.5, 10]
}

test "a change touches only what it names, and 0 puts a channel out" {
  var stack = Stack.new()
  stack.add(1, 3, Map.of_pairs([(1, 100), (2, 50), (3, 25), (4, 0)]))
  stack.change(Selection.one(1), none, Map.of_pairs([(2, 60), (3, 0)]))
  expect stack.cues == [Cue { number: 1, fade: 3, levels: Map.of_pairs([(1, 100), (2, 60)]) }]

  stack.change(Selection.one(1), 0.5, Map())
  expect stack.cues == [Cue { number: 1, fade: 0.5, levels: Map.of_pairs([(1, 100), (2, 60)]) }]
}

test "a number can't be added twice, and a missing cue can't be edited" {
  var stack = Stack.new()
  stack.add(1, 0, Map())
  expect stack.add(1, 5, Map()) fails Refusal.taken(1)
  expect stack.change(Selection.one(2), 5, Map()) fails Refusal.missing(Selection.one(2))
  expect stack.delete(Selection.one(2)) fails Refusal.missing(Selection.one(2))
}

test "a stack reads back as it was saved" (cues: List<Cue>) {
  var stack = Stack.new()
  for cue in cues {
    stack.add(cue.number, cue.fade, cue.levels) catch :taken(_) {}
  }

  expect decode(stack.encode()) == stack
}
