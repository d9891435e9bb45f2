test "pages go in the lowest unused space, after the headers" {
  var shadow = Shadow.new(Set.of([u32(2), 4, 5]))
  for _ in 0..3 { _ = shadow.add("look") }
  expect shadow.writes.map(write => write.page) == [3, 6, 7]
}
