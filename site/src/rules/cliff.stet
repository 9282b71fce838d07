// The cliff, and what the listener has cut into it.
import ./grid { Cell, cell_at, cell_count, column_of, row_of }
import ./letters { Letter }

// `open` is the sky, the sea and the caves alike. A vent is a narrow crack. A sluice is a cave to
// water, and rock to air.
pub type Ground = rock | open | vent | sluice(Letter)

pub fn Ground.holds_air(self) -> Bool { self is :open | :vent }

// How many cells of rock stand in each column before any digging.
const skyline = [
  0, 0, 0, 0, 1, 1, 1, 1, 2, 2, 3, 12, 19, 24, 26, 27,
  27, 28, 28, 28, 28, 28, 28, 28, 28, 28, 28, 28, 29, 29, 29, 29,
  29, 29, 29, 29, 29, 30, 30, 30, 30, 30, 30, 30, 30, 30, 30, 30,
  30, 30, 30, 30, 29, 29, 29, 29, 29, 29, 29, 29, 29, 28, 28, 28,
]

pub fn is_land(cell: Cell) -> Bool { row_of(cell) < skyline[column_of(cell)] }

pub type Cliff { cells: List<Ground> } where cells.size == cell_count
  // Nothing can be built in the sea or the sky, so neither can be walled off.
  claim every cell: Cell { is_land(cell) or @cells[cell] == :open }

pub fn Cliff.new() -> Cliff {
  claim every cell: Cell { (result.at(cell) == :rock) == is_land(cell) }

  Cliff {
    cells: List.filled_by(cell_count, cell => if is_land(cell) { Ground.rock } else { :open }),
  }
}

// In the picture "." is a cave, "|" is a vent, and "A", "B" and "C" are sluices. Its bottom left
// corner goes at `corner`.
pub fn Cliff.drawn(picture: Str, corner: Cell = 0) -> Cliff {
  var carved = Cliff()
  for up, marks in picture.lines().reversed() {
    for across, mark in marks.bytes {
      cell = cell_at(column_of(corner) + across, row_of(corner) + up)
        else panic("the picture doesn't fit the grid")
      if mark == '.' { carved.carve(cell, :open) }
      if mark == '|' { carved.carve(cell, :vent) }
      if 'A' <= mark <= 'C' { carved.lay(cell, :sluice(Letter.all[mark - 'A'])) }
    }
  }

  carved
}

pub fn Cliff.at(self, cell: Cell) -> Ground { @cells[cell] }
pub fn Cliff.has_sluice(self, letter: Letter) -> Bool { @cells.has(:sluice(letter)) }

// A vent can only be cut in rock, so one that's drawn from inside a cave begins at its wall. A
// sluice can only stand in a cave, so one that's drawn from rock to rock just fills the passage.
pub fn Cliff.carve(edit self, cell: Cell, ground: Ground) {
  claim every other: Cell { other == cell or @at(other) == (old self).at(other) }
  claim if is_land(cell)
      and (ground != :vent or old @at(cell) == :rock)
      and (ground is not :sluice(_) or old @at(cell) is :open | :sluice(_)) {
    @at(cell) == ground
  } else {
    @at(cell) == old @at(cell)
  }

  if is_land(cell) and can_replace(ground, @cells[cell]) { @cells[cell] = ground }
}

table can_replace(new: Ground, was: Ground) -> Bool {
  :vent      | :open or :sluice(_) => false
  :sluice(_) | :rock or :vent      => false
  _          | _                   => true
}

// Carves a cell of untouched rock, and first digs the cave that a sluice needs.
pub fn Cliff.lay(edit self, cell: Cell, ground: Ground) {
  if ground is :sluice(_) { @carve(cell, :open) }
  @carve(cell, ground)
}

// Carves a round patch that's `width` cells across.
pub fn Cliff.carve_round(edit self, middle: Cell, width: Int, ground: Ground) {
  reach = width / 2
  for up in -reach..=reach {
    for across in -reach..=reach {
      if up * up + across * across > reach * reach + reach / 2 { continue }
      cell = cell_at(column_of(middle) + across, row_of(middle) + up) else continue
      @carve(cell, ground)
    }
  }
}

pub fn Cliff.carve_line(edit self, from: Cell, to: Cell, width: Int, ground: Ground) {
  for cell in line(from, to) { @carve_round(cell, width, ground) }
}

// The cells of a line. Each shares a side with the last, or a slanting vent would be blocked.
fn line(from: Cell, to: Cell) -> List<Cell> {
  claim result.first() == from and result.last() == to
  claim every i in 1..result.size { grid.touches(result[i - 1], result[i]) }

  var cells: List<Cell> = [from], here = from
  while here != to {
    here = grid.neighbors(here).min_by(next => (steps_between(next, to), stray(next, from, to)))
      else panic("every cell has neighbors")
    cells.push(here)
  }

  cells
}

fn steps_between(a: Cell, b: Cell) -> Int {
  (column_of(a) - column_of(b)).abs() + (row_of(a) - row_of(b)).abs()
}

// Grows with a cell's distance from the straight line between `from` and `to`.
fn stray(cell: Cell, from: Cell, to: Cell) -> Int {
  (across, up) = (column_of(to) - column_of(from), row_of(to) - row_of(from))
  ((column_of(cell) - column_of(from)) * up - (row_of(cell) - row_of(from)) * across).abs()
}
