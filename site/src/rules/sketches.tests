// Lets a test draw its caves as text, dig them by strokes, or generate them.
import random
import ./cliff { Cliff, Ground }
import ./grid { Cell, cell_at }
import ./letters { Letter }

pub fn at(column: Int, row: Int) -> Cell { cell_at(column, row) else panic("that's off the grid") }

// In a sketch "." is a cave, "|" is a vent, "#" is rock and a letter is a sluice. Its bottom left
// corner goes at the foot of the cliff's face, which is column 11 and row 4. The face is upright
// from there to row 11.
pub fn sketch(picture: Str) -> Cliff { Cliff.drawn(picture, corner: at(11, 4)) }

// Drags a brush through these columns and rows.
pub fn drag(edit carved: Cliff, squares: [(Int, Int)], width: Int, ground: Ground) {
  cells = squares.map(((column, row)) => at(column, row))
  for i in 1..cells.size { carved.carve_line(cells[i - 1], cells[i], width, ground) }
}

// A jumble of single cells at the foot of the cliff's face, in columns 11 to 18 and rows 1 to 10.
pub fn honeycomb(seed: u32) -> Cliff {
  var generator = random.new(seed), carved = Cliff()
  grounds: List<Ground> = [:rock, :rock, :rock, :open, :open, :open, :vent, :vent]
  for column in 11..19 {
    for row in 1..11 {
      carved.carve(at(column, row), grounds[generator.below(grounds.size)])
    }
  }

  carved
}

// Caves such as a listener digs, all over the cliff. Each has a tunnel from the sea, a shaft, and a
// crack that forks toward the clifftop and the face, through whatever is in the way.
pub fn warren(seed: u32) -> Cliff {
  var generator = random.new(seed), carved = Cliff()
  for _ in 0..=generator.below(3) {
    (shaft, floor, roof) = (16 + generator.below(48), generator.below(12), 10 + generator.below(16))
    width = 1 + 2 * generator.below(3)
    drag(edit carved, [(8, generator.below(12)), (shaft, floor), (shaft, roof)], width, :open)
    fork = (13 + generator.below(shaft - 12), 6 + generator.below(20))
    drag(edit carved, [(shaft, roof - generator.below(5)), fork, (fork.0, 33)], 1, :vent)
    drag(edit carved, [fork, (8, generator.below(24))], 1, :vent)
  }

  carved
}

// The same cliff with sluices: some across the whole picture, and some in single cells low down.
pub fn sluiced(take carved: Cliff, seed: u32) -> Cliff {
  var generator = random.new(seed)
  for _ in 0..=generator.below(5) {
    column = 11 + generator.below(if generator.below(2) == 0 { 8 } else { 40 })
    drag(edit carved, [(column, 0), (column, 30)], 1, :sluice(Letter.all[generator.below(3)]))
  }

  for _ in 0..generator.below(24) {
    cell = at(11 + generator.below(8), 1 + generator.below(10))
    carved.carve(cell, :sluice(Letter.all[generator.below(3)]))
  }

  carved
}

// Two chambers, in columns 20 to 23 and 40 to 43, rise from a tunnel in rows 4 and 5.
pub fn twins() -> Cliff {
  var carved = Cliff()
  drag(edit carved, [(8, 4), (43, 4), (43, 5), (8, 5)], 1, :open)
  for left in [20, 40] {
    for column in left..left + 4 { drag(edit carved, [(column, 4), (column, 19)], 1, :open) }
    drag(edit carved, [(left + 1, 19), (left + 1, 33)], 1, :vent)
  }

  carved
}

// Drags a sluice from rock to rock across the twins' tunnel.
pub fn gate(edit carved: Cliff, column: Int, letter: Letter) {
  drag(edit carved, [(column, 8), (column, 1)], 1, :sluice(letter))
}

// The twins under a tide that stands at 6 m, and one swell of 1 m every 8 s. This is their code
// from before there were sluices.
pub const twins_code =
  "fair.600-600-120.100-80_0-30.4o60r8o56r10o54r11o53r44o20r44o20r11o9r4o16r4o20r11o9r4o16r4o20"
    + "r11o9r4o16r4o20r11o9r4o16r4o20r11o9r4o16r4o20r11o9r4o16r4o20r12o8r4o16r4o20r12o8r4o16r4o20r1"
    + "2o8r4o16r4o20r12o8r4o16r4o20r12o8r4o16r4o20r12o8r4o16r4o20r12o8r4o16r4o20r13o7r4o16r4o20r13o"
    + "8r1v19r1v22r13o8r1v19r1v22r13o8r1v19r1v22r13o8r1v19r1v22r14o7r1v19r1v22r14o7r1v19r1v22r15o6r"
    + "1v19r1v22r17o4r1v19r1v22r28o13r1v19r40o4r1v10r396o"
