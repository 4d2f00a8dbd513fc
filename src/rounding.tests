expect [499, 500, -500, -501].map(micrometers => nearest(micrometers)) == [0, 1, 0, -1]

test "small parts aren't rounded away" {
  expect share_out([400, 450, 400], [0, 0, 0]) == [0, 1, 0]
  expect share_out([-400, -450, -400], [0, 0, 0]) == [0, -1, 0]
  expect share_out(List.filled(100, 400), List.filled(100, 0)).sum() == 40
}

test "a part at rest keeps its figure while another creeps past it" {
  expect share_out([400, 300], [0, 0]) == [1, 0]
  expect share_out([400, 700], [1, 0]) == [1, 0]
  expect share_out([400, 1100], [1, 0]) == [1, 1]
}

test "if nothing moves, no figure does" (pairs: List<(i32, i32)>) {
  parts = pairs.map(pair => Int(pair.0))
  shown = share_out(parts, pairs.map(pair => Int(pair.1)))
  expect share_out(parts, shown) == shown
}
