// Compares the organ with a slow, plain model, which shares none of its searches.
import ./cliff { Ground }
import ./grid { cell_count }
import ./sketches { at, honeycomb, sluiced, warren }

// A column and a row.
type Square = (Int, Int)

fn cell_of(square: Square) -> Int { at(square.0, square.1) }
fn ground(carved: Cliff, square: Square) -> Ground { carved.at(cell_of(square)) }

fn beside(square: Square) -> List<Square> {
  (x, y) = square
  [(x + 1, y), (x - 1, y), (x, y + 1), (x, y - 1)]
}

// The model only looks at this much of the grid, from its bottom left corner.
data Corner { columns: Int, rows: Int }

// Spreads marks to the cells beside them until nothing changes.
fn Corner.spread(self, start: Square, can_enter: fn(Square) -> Bool) -> Set<Square> {
  var marked = Set.of([start]), waiting: List<Square> = [start]
  while waiting.pop() is some(square) {
    for next in beside(square) {
      is_inside = 0 <= next.0 < @columns and 0 <= next.1 < @rows
      if not is_inside or marked.has(next) or not can_enter(next) { continue }
      marked.add(next)
      waiting.push(next)
    }
  }

  marked
}

// Counts the cells from each part of a crack to the open air. It works inward, a ring at a time.
fn depths_in(crack: [Square], open_air: Set<Square>) -> Map<Square, Int> {
  var depths = Map<Square, Int>(), depth = 1
  var ring = crack.filter(square => beside(square).any(next => open_air.has(next)))
  while not ring.is_empty() {
    for square in ring { depths[square] = depth }
    around = Set.of(ring.flat_map(beside))
    ring = crack.filter(square => around.has(square) and not depths.has(square))
    depth += 1
  }

  depths
}

data PlainVent { length: Int, outside: Int, inside: Int }
data PlainPocket { cells: List<Int>, surface: Int, vents: List<PlainVent> }
PlainVent is Ordered
PlainPocket is Ordered

// A crack's vent starts where it's shortest, and of two such places, at the higher.
fn vent_through(depths: Map<Square, Int>, pocket: [Square]) -> PlainVent? {
  var choices = List<PlainVent>()
  for inside in pocket {
    for outside in beside(inside) {
      length = depths.get(outside) else continue
      choices.push(PlainVent { length, outside: cell_of(outside), inside: cell_of(inside) })
    }
  }

  choices.min_by(vent => (vent.length, -vent.outside, -vent.inside))
}

fn Corner.pieces(self, squares: [Square]) -> List<List<Square>> {
  var left = Set.of(squares), found = List<List<Square>>()
  for seed in squares {
    if not left.has(seed) { continue }
    piece = @spread(seed, square => left.has(square)).keys()
    for square in piece { left.swap_remove(square) }
    found.push(piece)
  }

  found
}

// The pockets in each band that's below the corner's top row.
fn Corner.model(self, carved: Cliff) -> List<List<PlainPocket>> {
  @model_at(carved, List.filled_by(min(@rows - 1, 24), band => List.filled(cell_count, Int(band))))
}

// The pockets for each of several settings of the water, which give every cell its own band.
fn Corner.model_at(self, carved: Cliff, settings: [List<Int>]) -> List<List<PlainPocket>> {
  seas = List.filled_by(min(@rows - 1, 24), row => {
    @spread((0, 0), square => square.1 <= row and ground(carved, square) != :rock)
  })

  hollows =
    @spread((0, 0), _ => true).keys().filter(square => ground(carved, square) is :open | :vent)
  top = (0, @rows - 1)

  settings.map(bands => {
    air = Set.of(hollows.filter(square => {
      band = bands[cell_of(square)]
      not seas[seas.size - 1].has(square) or (square.1 >= band and seas[square.1].has(square))
    }))

    open_air = @spread(top, square => air.has(square) and ground(carved, square) == :open)
    sky = @spread(
      top,
      square => open_air.has(square) or (air.has(square) and ground(carved, square) == :vent),
    )
    cracks = @pieces(sky.keys().filter(square => not open_air.has(square)))
      .map(crack => depths_in(crack, open_air))
    @pieces(air.keys().filter(square => not sky.has(square)))
      .map(pocket => PlainPocket {
        cells: pocket.map(cell_of).sorted(),
        surface: pocket.count(
          square => square.1 == bands[cell_of(square)] and seas[square.1].has(square)
        ),
        vents: cracks.filter_map(depths => vent_through(depths, pocket)).sorted(),
      })
      .sorted()
  })
}

fn plain(pocket: Pocket) -> PlainPocket {
  PlainPocket {
    cells: pocket.cells.map(cell => Int(cell)).sorted(),
    surface: pocket.surface,
    vents: pocket.vents
      .map(vent => PlainVent {
        length: vent.route.size,
        outside: vent.mouth.outside,
        inside: vent.mouth.inside,
      })
      .sorted(),
  }
}

test "a honeycomb's pockets, water and vents match the model" (seed: u32) {
  carved = honeycomb(seed)
  instrument = Organ(carved)
  expected = Corner { columns: 20, rows: 14 }.model(carved)
  for band in 0..13 {
    expect instrument.pockets(band).map(plain).sorted() == expected[band]
  }
}

test "a warren's pockets, water and vents match the model at every height" (seed: u32) {
  carved = warren(seed)
  instrument = Organ(carved)
  expected = Corner { columns: 64, rows: 36 }.model(carved)
  for band in 0..24 {
    expect instrument.pockets(band).map(plain).sorted() == expected[band]
  }
}

// The model takes the bays from the code, since bays.tests checks those, but floods all of the air
// at once.
test "with bays at any levels, the pockets, water and vents match the model" (
  seed: u32,
  bands: Waters<Band>,
) {
  carved = sluiced(each(honeycomb(seed), warren(seed)), seed)
  instrument = Organ(carved)
  by_cell = List.filled_by(cell_count, cell => Int(bands.of(instrument.shore.source_at(cell))))
  expect [instrument.pockets_at(bands).map(plain).sorted()]
    == Corner { columns: 64, rows: 36 }.model_at(carved, [by_cell])
}

test "the generated cliffs do have pockets that the sea plays through several vents" {
  is_warren = each(true, false)
  var chords = 0
  for seed in 0..20 {
    instrument = Organ(if is_warren { warren(u32(seed)) } else { honeycomb(u32(seed)) })
    if instrument.layers.any(layer => layer.any(it => it.surface > 0 and it.vents.size > 1)) {
      chords += 1
    }
  }

  expect chords >= 3
}
