test "a selection is a number or a range" {
  expect Selection.read("1.50") == Selection.one(1.5)
  expect Selection.read("10-19.5") == Selection { first: 10, last: 19.5, is_range: true }
  expect Selection.read("5-5") == Selection { first: 5, last: 5, is_range: true }
  expect Selection.read(
    each("", "-", "-1", "1-", "2-1", "-1-2", "1--2", "1-2-3", "1-2.0001", "é-1")
  ) is none
}

test "the dash of an exponent doesn't make a range" {
  expect Selection.read("1e-2") == Selection.one(0.01)
  expect Selection.read("1e-2-5e-1") == Selection { first: 0.01, last: 0.5, is_range: true }
}
