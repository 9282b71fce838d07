// Divides the air into the open sky and the pockets that are sealed off from it.
import ./cliff { is_land }
import ./flood { flood, is_connected }
import ./grid { Cell, cell_count, columns, row_of, touches }
import ./water { Band, Shore, band_count }

// No land or water comes this high.
const zenith: Cell = cell_count - 1

pub data Air { sky: List<Cell>, pockets: List<List<Cell>> }

// The sky reaches down a vent, but a vent is too narrow to open up the cave at its far end.
pub fn sky_passes(shore: Shore, band: Band, from: Cell, to: Cell) -> Bool {
  shore.is_air(to, band) and not (shore.cliff.at(from) == :vent and shore.cliff.at(to) == :open)
}

spec fn count_owners(sky: [Cell], pockets: [List<Cell>], cell: Cell) -> Int {
  pockets.count(pocket => pocket.has(cell)) + (if sky.has(cell) { 1 } else { 0 })
}

spec fn spreads_no_further(shore: Shore, band: Band, sky: [Cell]) -> Bool {
  every from in sky {
    every to: Cell {
      if touches(from, to) and sky_passes(shore, band, from, to) { sky.has(to) }
    }
  }
}

spec fn are_apart(pockets: [List<Cell>]) -> Bool {
  every later in 0..pockets.size {
    every earlier in 0..later {
      every cell in pockets[earlier] { not pockets[later].has(cell) }
    }
  }
}

spec fn is_one_piece(shore: Shore, band: Band, pocket: [Cell]) -> Bool {
  pocket.size > 0
    and pocket.all_distinct(cell => cell)
    and is_connected(pocket, (_, to) => shore.is_air(to, band))
}

// Any air that the pocket touches is its own, or is in a vent that's part of the sky.
spec fn is_sealed(shore: Shore, band: Band, sky: [Cell], pocket: [Cell]) -> Bool {
  every inside in pocket {
    every next: Cell {
      if touches(inside, next) and shore.is_air(next, band) {
        pocket.has(next) or (sky.has(next) and shore.cliff.at(next) == :vent)
      }
    }
  }
}

pub fn divide(shore: Shore, band: Band) -> Air {
  // Every air cell belongs to exactly one pocket or the open sky, and rock and water to neither.
  claim every cell: Cell {
    count_owners(result.sky, result.pockets, cell) == if shore.is_air(cell, band) { 1 } else { 0 }
  }

  claim are_apart(result.pockets)
  claim result.sky.first() == zenith
  claim is_connected(result.sky, (from, to) => sky_passes(shore, band, from, to))
  claim spreads_no_further(shore, band, result.sky)
  claim every pocket in result.pockets { is_one_piece(shore, band, pocket) }
  claim every pocket in result.pockets { is_sealed(shore, band, result.sky, pocket) }

  // These two don't rely on `sky_passes`. A vent never opens its cave up to the sky, and no part of
  // a crack that the sky gets into is left in a pocket.
  claim is_connected(
    result.sky,
    (from, to) => shore.cliff.at(from) != :vent or shore.cliff.at(to) == :vent,
  )
  claim every from in result.sky {
    every to: Cell {
      if touches(from, to) and shore.is_air(to, band) and shore.cliff.at(to) == :vent {
        result.sky.has(to)
      }
    }
  }

  var is_taken = List.filled(cell_count, false)
  sky = flood(edit is_taken, zenith, (from, to) => sky_passes(shore, band, from, to))
  var pockets = List<List<Cell>>()
  for seed in 0..cell_count {
    invariant every cell: Cell {
      count_owners(sky, pockets, cell) == if is_taken[cell] { 1 } else { 0 }
    }

    invariant every cell: Cell {
      if is_taken[cell] { shore.is_air(cell, band) }
    }

    invariant every cell in 0..seed {
      if shore.is_air(cell, band) { is_taken[cell] }
    }

    // Air that's taken only meets air that isn't at the end of a vent.
    invariant every from: Cell {
      every to: Cell {
        if is_taken[from] and touches(from, to) and shore.is_air(to, band) and not is_taken[to] {
          sky.has(from) and shore.cliff.at(from) == :vent
        }
      }
    }

    if is_taken[seed] or not shore.is_air(seed, band) { continue }
    pockets.push(flood(edit is_taken, seed, (_, to) => shore.is_air(to, band)))
  }

  Air { sky, pockets }
}

// Rising water never lets the sky in anywhere new.
pub proof fn sky_only_shrinks(shore: Shore, low: Band, high: Band) {
  require low <= high

  spec before = divide(shore, low).sky
  spec after = divide(shore, high).sky
  claim every cell in after { before.has(cell) }

  first_cells_were_sky(shore, low, high, before, after, after.size)
}

// The sky came to each cell from an earlier one, by a step that it can take at lower water too.
proof fn first_cells_were_sky(
  shore: Shore,
  low: Band,
  high: Band,
  before: [Cell],
  after: [Cell],
  count: Size,
) {
  require low <= high and count <= after.size
  require before.has(zenith) and spreads_no_further(shore, low, before)
  require after.first() == zenith
  require is_connected(after, (from, to) => sky_passes(shore, high, from, to))
  claim every i in 0..count { before.has(after[i]) }

  if count > 1 {
    first_cells_were_sky(shore, low, high, before, after, count - 1)
  }
}

// A pocket stands over just one water, since it could only get to another's caves through the sky.
pub proof fn pockets_have_one_water(shore: Shore, band: Band) {
  spec divided = divide(shore, band)
  claim every pocket in divided.pockets {
    every cell in pocket { shore.source_at(cell) == shore.source_at(pocket[0]) }
  }

  prove every cell: Cell {
    is_land(cell) or row_of(cell) < band_count or divided.sky.has(cell)
  } by {
    high_air_is_sky(shore, band, divided.sky, cell)
  }

  prove every pocket in divided.pockets {
    every cell in pocket { shore.source_at(cell) == shore.source_at(pocket[0]) }
  } by {
    first_cells_share_water(shore, band, pocket, pocket.size)
  }
}

// The sky comes to such a cell along the top of the picture, and then straight down.
proof fn high_air_is_sky(shore: Shore, band: Band, sky: [Cell], cell: Cell) {
  require sky.has(zenith) and spreads_no_further(shore, band, sky)
  claim is_land(cell) or row_of(cell) < band_count or sky.has(cell)
  decreases zenith - cell

  if cell + columns <= zenith {
    high_air_is_sky(shore, band, sky, cell + columns)
  } else if cell < zenith {
    high_air_is_sky(shore, band, sky, cell + 1)
  }
}

proof fn first_cells_share_water(shore: Shore, band: Band, pocket: [Cell], count: Size) {
  require count <= pocket.size and is_connected(pocket, (_, to) => shore.is_air(to, band))
  require every cell in pocket {
    shore.is_air(cell, band) and (is_land(cell) or row_of(cell) < band_count)
  }

  claim every i in 0..count { shore.source_at(pocket[i]) == shore.source_at(pocket[0]) }

  if count > 1 { first_cells_share_water(shore, band, pocket, count - 1) }
}
