// Turns cells into SVG paths. In the picture a cell is 10 units across, and y runs downward.
import ../rules/cliff { Cliff }
import ../rules/grid { Cell, cell_count, column_of, columns, neighbors, row_of, rows }
import ../rules/water { cell_height }

pub const cell_size = 10
pub const width = columns * cell_size
pub const height = rows * cell_size

pub data Point { x: F64, y: F64 }

pub fn Point.text(self) -> Text { "{@x.to_fixed(1)} {@y.to_fixed(1)}" }

fn halfway(a: Point, b: Point) -> Point { Point { x: (a.x + b.x) / 2.0, y: (a.y + b.y) / 2.0 } }

pub fn center_of(cell: Cell) -> Point { center((column_of(cell), row_of(cell))) }

pub fn y_of(level: Int) -> F64 { F64(height) - F64(level * cell_size) / F64(cell_height) }

// A column and a row, which may be off the grid.
type Square = (Int, Int)

fn center(square: Square) -> Point {
  size = F64(cell_size)
  Point { x: (F64(square.0) + 0.5) * size, y: F64(height) - (F64(square.1) + 0.5) * size }
}

pub fn polyline(points: [Point]) -> Text { "M" + points.map(point => point.text()).join("L") }

// A box for each run of cells along a row. Unless it's told otherwise it overlaps the walls, to
// fill their rounded corners.
pub fn boxes(cells: [Cell], side: Int = 4, edge: Int = 1) -> Text {
  in_order = cells.sorted()
  var path = "", run = 0
  for i, cell in in_order {
    run += 1
    if column_of(cell) < columns - 1 and in_order.get(i + 1) == cell + 1 { continue }
    left = (column_of(cell) + 1 - run) * cell_size - side
    top = height - (row_of(cell) + 1) * cell_size - edge
    path += "M{left} {top}h{run * cell_size + 2 * side}v{cell_size + 2 * edge}H{left}z"
    run = 0
  }

  path
}

// A line along the middle of every vent, which runs on into any open cell beside it.
pub fn cracks(carved: Cliff) -> Text {
  var path = ""
  for cell in 0..cell_count {
    if carved.at(cell) != :vent { continue }
    middle = center_of(cell)
    ends = neighbors(cell).filter_map(next => match carved.at(next) {
      :rock => none
      :open => some(center_of(next))
      :vent | :sluice(_) => some(halfway(middle, center_of(next)))
    })

    path += match ends {
      [] => "M{middle.text()}h0"
      [from, to] => "M{from.text()}Q{middle.text()} {to.text()}"
      else => ends.map(end => polyline([middle, end])).join("")
    }
  }

  path
}

// A line through these cells, which bends as their crack does.
pub fn thread(cells: [Cell]) -> Text { rounded(cells.map(center_of)) }

// A curve from the middle of the first leg to the middle of the last.
fn rounded(points: [Point]) -> Text {
  var path = "M{halfway(points[0], points[1]).text()}"
  for i in 2..points.size {
    path += "Q{points[i - 1].text()} {halfway(points[i - 1], points[i]).text()}"
  }

  path
}

// A side that a solid cell shares with one that isn't.
data Face { solid: Square, clear: Square }

// The weathered outline of the solid cells. Those that meet at a corner are drawn joined, since
// nothing gets between them.
pub fn outline(is_solid: fn(Cell) -> Bool) -> Text {
  solids = List.filled_by(cell_count, cell => is_solid(cell))
  var path = "", done = Set<Face>()
  for row in -1..=rows {
    for column in -1..=columns {
      var face = Face { solid: (column, row), clear: (column, row + 1) }
      if not has(solids, face.solid) or has(solids, face.clear) or done.has(face) { continue }
      var points = List<Point>()
      while not done.has(face) {
        done.add(face)
        points.push(weathered(halfway(center(face.solid), center(face.clear))))
        face = next_face(solids, face)
      }

      path += rounded(points + points[..2]) + "z"
    }
  }

  path
}

// The grid's edge is repeated once, so that the outline turns its corners out of sight.
fn has(solids: [Bool], square: Square) -> Bool {
  (column, row) = square
  -1 <= column <= columns
    and -1 <= row <= rows
    and solids[row.clamp(0, rows - 1) * columns + column.clamp(0, columns - 1)]
}

// Goes one step clockwise round the solid.
fn next_face(solids: [Bool], face: Face) -> Face {
  (across, up) = (face.clear.1 - face.solid.1, face.solid.0 - face.clear.0)
  past_solid = (face.solid.0 + across, face.solid.1 + up)
  past_clear = (face.clear.0 + across, face.clear.1 + up)
  if has(solids, past_clear) { return Face { solid: past_clear, clear: face.clear } }
  if has(solids, past_solid) { return Face { solid: past_solid, clear: past_clear } }
  Face { solid: face.solid, clear: past_solid }
}

// The nudge depends only on the point, so digging in one spot doesn't shake the other walls.
fn weathered(point: Point) -> Point {
  Point {
    x: point.x + 0.9 * (point.y * 0.23 + point.x * 1.7).sin(),
    y: point.y + 0.7 * (point.x * 0.19 + point.y * 2.3).sin(),
  }
}
