// The side view is a grid of square cells. Row 0 is the seabed, and column 0 is the open sea.

pub const columns = 64
pub const rows = 36
pub const cell_count = columns * rows

// Cells are numbered along each row, from the bottom row up.
pub type Cell = Int where 0 <= it < cell_count

pub fn column_of(cell: Cell) -> Int { cell % columns }
pub fn row_of(cell: Cell) -> Int { cell / columns }

// Returns none for a place that's off the grid.
pub fn cell_at(column: Int, row: Int) -> Cell? {
  claim (result is not none) == (0 <= column < columns and 0 <= row < rows)
  claim if result is some(cell) { column_of(cell) == column and row_of(cell) == row }

  if 0 <= column < columns and 0 <= row < rows { row * columns + column } else { none }
}

// Whether two cells share a side. Neither air nor water gets through a corner.
pub fn touches(a: Cell, b: Cell) -> Bool {
  claim result == ((column_of(a) - column_of(b)).abs() + (row_of(a) - row_of(b)).abs() == 1)

  (a - b).abs() == columns or ((a - b).abs() == 1 and row_of(a) == row_of(b))
}

pub fn neighbors(cell: Cell) -> List<Cell> {
  claim every other: Cell { result.has(other) == touches(cell, other) }

  var found = List<Cell>()
  if row_of(cell) < rows - 1 { found.push(cell + columns) }
  if column_of(cell) > 0 { found.push(cell - 1) }
  if column_of(cell) < columns - 1 { found.push(cell + 1) }
  if row_of(cell) > 0 { found.push(cell - columns) }
  found
}

expect neighbors(0) == [64, 1]
expect neighbors(127) == [191, 126, 63]
