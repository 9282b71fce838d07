import ../rules/sketches { at, sketch }

expect y_of(0) == 360.0 and y_of(5_250_000) == 255.0
expect boxes([at(3, 0), at(2, 0), at(2, 1)]) == "M16 349h28v12H16zM16 339h18v12H16z"
expect boxes([at(63, 0), at(0, 1)]) == "M626 349h18v12H626zM-4 339h18v12H-4z"
expect cracks(sketch("|.")) == "M105.0 315.0Q115.0 315.0 125.0 315.0"

fn count_loops(cells: [Cell]) -> Int {
  outline(cell => cells.has(cell)).bytes.count(mark => mark == 'z')
}

test "solids that meet at a corner share an outline, and a hole has its own" {
  expect count_loops([at(5, 5), at(7, 5)]) == 2
  expect count_loops([at(5, 5), at(6, 6)]) == 1
  expect count_loops([at(5, 5), at(6, 6), at(7, 5), at(6, 4)]) == 2
}
