// Finds the bays that sluices shut off, each of which has the water of one letter.
import ./cliff { Cliff, is_land }
import ./flood { flood }
import ./grid { Cell, cell_count, neighbors, row_of, touches }
import ./letters { Letter, PerLetter, for_each_letter }
import ./water { band_count }

// Whose water stands in a cell.
pub type Source = sea | bay(Letter)

pub fn Source.letter(self) -> Letter? {
  if self is :bay(letter) { letter } else { none }
}

pub const all_sources: List<Source> = [:sea, :bay(:a), :bay(:b), :bay(:c)]

// Something about each of the four waters, such as its level.
pub data Waters<T: Copy> { sea: T, bays: PerLetter<T> }

pub fn for_each_water<T: Copy>(make: pure fn(Source) -> T) -> Waters<T> {
  Waters { sea: make(:sea), bays: for_each_letter(letter => make(:bay(letter))) }
}

pub fn Waters.of(self, source: Source) -> T {
  match source {
    :sea => @sea
    :bay(letter) => @bays.of(letter)
  }
}

fn is_open_sea(cell: Cell) -> Bool { not is_land(cell) and row_of(cell) < band_count }

// The open sea counts as part of each stretch that opens on it. The sky above 12 m joins nothing.
fn is_in_stretch(carved: Cliff, cell: Cell) -> Bool {
  carved.at(cell).holds_air() and (is_land(cell) or is_open_sea(cell))
}

// The outside has the sea's water, and only rock, a sluice or the high sky parts two waters.
pub spec fn are_kept_apart(carved: Cliff, sources: [Source]) -> Bool {
  sources.size == cell_count
    and (every cell: Cell { is_land(cell) or sources[cell] == :sea })
    and every one: Cell {
      every other: Cell {
        if touches(one, other) and is_in_stretch(carved, one) and is_in_stretch(carved, other) {
          sources[one] == sources[other]
        }
      }
    }
}

pub fn find_sources(carved: Cliff) -> List<Source> {
  claim are_kept_apart(carved, result)

  swims = find_swims(carved)
  var sources = List.filled(cell_count, Source.sea), is_taken = List.filled(cell_count, false)
  for seed in 0..cell_count {
    // Stretches are taken whole, so giving one a letter never parts two cells that touch.
    invariant are_kept_apart(carved, sources) and is_taken.size == cell_count
    invariant every one: Cell {
      every other: Cell {
        if is_taken[one] and touches(one, other) and is_in_stretch(carved, other) {
          is_taken[other]
        }
      }
    }

    if is_taken[seed] or not is_in_stretch(carved, seed) { continue }
    stretch = flood(edit is_taken, seed, (_, to) => is_in_stretch(carved, to))
    if not stretch.all(cell => is_land(cell)) { continue }
    letter = letter_of(stretch, swims) else continue
    spec before = sources
    for at, cell in stretch {
      invariant sources.size == cell_count and every other: Cell {
        sources[other] == if stretch[..at].has(other) { :bay(letter) } else { before[other] }
      }

      sources[cell] = :bay(letter)
    }
  }

  sources
}

// The shortest swim from the open sea to a cell. Only one that ends in a sluice has a letter.
data Swim { length: Int, letter: Letter? }

// Returns none for a stretch that the sea can't reach.
fn letter_of(stretch: [Cell], swims: [Swim?]) -> Letter? {
  if stretch.all(cell => swims[cell] is none) { return none }
  nearest_letter(stretch.flat_map(cell => neighbors(cell)).filter_map(cell => swims[cell]))
}

// A tie goes to the earlier letter.
fn nearest_letter(swims: [Swim]) -> Letter? {
  lettered = swims.filter_map(swim => swim.letter.map(letter => (swim.length, letter)))
  lettered.min_by(((length, letter)) => (length, Int(letter))).map(nearest => nearest.1)
}

// Spreads from the open sea a ring at a time, through all that's under 12 m and isn't rock.
fn find_swims(carved: Cliff) -> List<Swim?> {
  var swims = List<Swim?>.filled(cell_count, none), length = 0
  var ring = List<Cell>.filled_by(cell_count, cell => cell).filter(cell => is_open_sea(cell))
  for cell in ring { swims[cell] = Swim { length, letter: none } }
  while not ring.is_empty() {
    length += 1
    var next_ring = List<Cell>()
    for from in ring {
      for to in neighbors(from) {
        if swims[to] is not none or row_of(to) >= band_count or carved.at(to) == :rock { continue }
        swims[to] = Swim { length, letter: letter_met(carved, swims, to, length) }
        next_ring.push(to)
      }
    }

    ring = next_ring
  }

  swims
}

// Sluices that stand back to back act as one thick gate, which has the letter of its seaward side.
fn letter_met(carved: Cliff, swims: [Swim?], cell: Cell, length: Int) -> Letter? {
  :sluice(own) = carved.at(cell) else return none
  before = neighbors(cell).filter_map(next => swims[next]).filter(swim => swim.length < length)
  if before.any(swim => swim.letter is none) { own } else { nearest_letter(before) }
}
