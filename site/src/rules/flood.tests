test "a flood goes round a corner, but not through one" {
  open: List<Cell> = [0, 1, 65, 130]
  var is_taken = List.filled(cell_count, false)
  expect flood(edit is_taken, 0, (_, to) => open.has(to)) == [0, 1, 65]
  expect flood(edit is_taken, 130, (_, to) => open.has(to)) == [130]
}

test "a flood doesn't wrap from the end of one row to the start of the next" {
  var is_taken = List.filled(cell_count, false)
  expect flood(edit is_taken, 62, (_, to) => 62 <= to <= 65) == [62, 63]
}
