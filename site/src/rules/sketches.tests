// Lets a test draw its caves as text, dig them by strokes, or generate them.
import random
import ./cliff { Cliff, Ground }
import ./grid { Cell, cell_at }

pub fn at(column: Int, row: Int) -> Cell { cell_at(column, row) else panic("that's off the grid") }

// In a sketch "." is a cave, "|" is a vent, "#" is rock and a letter is a sluice. Its bottom left
// corner goes at the foot of the cliff's face, which is column 11 and row 4. The face is upright
// from there to row 11.
pub fn sketch(picture: Str) -> Cliff { Cliff.drawn(picture, corner: at(11, 4)) }

// Drags a brush through these columns and rows.
pub fn drag(edit carved: Cliff, places: [(Int, Int)], width: Int, ground: Ground) {
  cells = places.map(((column, row)) => at(column, row))
  for i in 1..cells.size { carved.carve_line(cells[i - 1], cells[i], width, ground) }
}

// A jumble of single cells at the foot of the cliff's face, in columns 11 to 18 and rows 1 to 10.
pub fn honeycomb(seed: u32) -> Cliff {
  var generator = random.new(seed), carved = Cliff()
  grounds: List<Ground> = [:rock, :rock, :rock, :open, :open, :open, :vent, :vent]
  for column in 11..19 {
    for row in 1..11 {
      carved.carve(at(column, row), grounds[generator.below(grounds.size)])
    }
  }

  carved
}

// Caves such as a listener digs, all over the cliff. Each has a tunnel from the sea, a shaft, and a
// crack that forks toward the clifftop and the face, through whatever is in the way.
pub fn warren(seed: u32) -> Cliff {
  var generator = random.new(seed), carved = Cliff()
  for _ in 0..=generator.below(3) {
    (shaft, floor, roof) = (16 + generator.below(48), generator.below(12), 10 + generator.below(16))
    width = 1 + 2 * generator.below(3)
    drag(edit carved, [(8, generator.below(12)), (shaft, floor), (shaft, roof)], width, :open)
    fork = (13 + generator.below(shaft - 12), 6 + generator.below(20))
    drag(edit carved, [(shaft, roof - generator.below(5)), fork, (fork.0, 33)], 1, :vent)
    drag(edit carved, [fork, (8, generator.below(24))], 1, :vent)
  }

  carved
}
