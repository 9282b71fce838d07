// Lets a test draw its caves as text.
import ./cliff { Cliff }
import ./grid { Cell, cell_at }

pub fn at(column: Int, row: Int) -> Cell { cell_at(column, row) else panic("that's off the grid") }

// In a sketch "." is a cave, "|" is a vent and "#" is rock. Its bottom left corner goes at the foot
// of the cliff's face, which is column 11 and row 4. The face is upright from there to row 11.
pub fn sketch(picture: Str) -> Cliff { Cliff.drawn(picture, corner: at(11, 4)) }
