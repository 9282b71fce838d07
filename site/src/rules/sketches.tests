// Lets a test draw its caves as text.
import ./cliff { Cliff }
import ./grid { Cell, cell_at }

pub fn at(column: Int, row: Int) -> Cell { cell_at(column, row) else panic("that's off the grid") }

// In a sketch "." is a cave, "|" is a vent and "#" is rock. Its bottom left corner goes at the foot
// of the cliff's face, which is column 11 and row 4. The face is upright from there to row 11.
pub fn sketch(picture: Str) -> Cliff {
  var carved = Cliff()
  for up, line in picture.lines().reversed() {
    for across, mark in line.bytes {
      if mark == '.' { carved.carve(at(11 + across, 4 + up), :open) }
      if mark == '|' { carved.carve(at(11 + across, 4 + up), :vent) }
    }
  }

  carved
}
