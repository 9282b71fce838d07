// The pockets of sealed air with all of the water at one height.
import ./air
import ./bays { Source }
import ./grid { Cell, cell_count, touches }
import ./vents { Vent, find_vents, has_no_shorter_way, is_way_out, misses_no_way }
import ./water { Band, Level, Shore, cell_height }

// The caves go 2 m back into the picture, so a cell has 1 m² of floor, and each micrometer that the
// water rises in it takes up a milliliter. Volumes are in milliliters.
pub const cubic_meter = 1_000_000

// `source` is the water that it stands over, and `surface` counts the cells in which that's moving.
pub data Pocket { cells: List<Cell>, source: Source, band: Band, surface: Size, vents: List<Vent> }
  where surface <= cells.size <= cell_count

// A pocket only lasts through its own band, so a level above that counts as its top edge. One below
// doesn't count as its bottom edge, or a rise that ended just there would seem to squeeze no air.
pub fn Pocket.volume(self, level: Level) -> Int {
  claim result >= 0

  depth = min(level - @band * cell_height, cell_height)
  @cells.size * cell_height - @surface * depth
}

// No mouth belongs to two vents, whether of one pocket or of two.
pub spec fn share_no_mouth(sealed: [Pocket]) -> Bool {
  every i, first in sealed {
    every j, second in sealed {
      every k, one in first.vents {
        every l, other in second.vents { one.mouth != other.mouth or (i == j and k == l) }
      }
    }
  }
}

pub fn find_pockets(shore: Shore, band: Band) -> List<Pocket> {
  spec divided = air.divide(shore, band)
  claim result.size == divided.pockets.size
  claim every i, pocket in result { pocket.cells == divided.pockets[i] and pocket.band == band }
  claim every pocket in result {
    pocket.surface == pocket.cells.count(cell => shore.is_surface(cell, band))
  }

  // No pocket is shared between two waters.
  claim every pocket in result {
    every cell in pocket.cells { shore.source_at(cell) == pocket.source }
  }

  // A pocket is only given a vent if it touches a crack that the sky gets into.
  claim every pocket in result {
    every vent in pocket.vents {
      pocket.cells.has(vent.mouth.inside)
        and touches(vent.mouth.inside, vent.mouth.outside)
        and divided.sky.has(vent.mouth.outside)
    }
  }

  // Each vent is an unbroken crack to the open air, and is the shortest from its mouth.
  spec open_sky = Set.of(divided.sky)
  claim every pocket in result {
    every vent in pocket.vents {
      is_way_out(shore.cliff, open_sky, vent)
        and has_no_shorter_way(shore.cliff, open_sky, vent.mouth, vent.route.size)
    }
  }

  // A pocket that has a way out does get a vent, and gets none twice.
  claim every pocket in result {
    misses_no_way(shore.cliff, open_sky, pocket.cells, pocket.vents)
  }

  claim every pocket in result { pocket.vents.all_distinct(vent => vent.mouth) }
  claim share_no_mouth(result)

  proof air.pockets_have_one_water(shore, band)
  found = air.divide(shore, band)
  sky = Set.of(found.sky)
  found.pockets.map(cells => Pocket {
    cells,
    source: shore.source_at(cells[0]),
    band,
    surface: cells.count(cell => shore.is_surface(cell, band)),
    vents: find_vents(shore.cliff, sky, cells),
  })
}

// Whether this is still a way to the open air when its water is in this band.
pub spec fn is_open_in(shore: Shore, band: Band, vent: Vent) -> Bool {
  is_way_out(shore.cliff, Set.of(air.divide(shore, band).sky), vent)
}

pub spec fn has_vent(shore: Shore, pocket: Pocket, vent: Vent) -> Bool {
  find_pockets(shore, pocket.band).has(pocket) and pocket.vents.has(vent)
}

// The vent from one mouth only gets longer when its water rises and closes the shorter way.
pub proof fn only_rising_water_lengthens(
  shore: Shore,
  first: Pocket,
  short: Vent,
  second: Pocket,
  long: Vent,
) {
  require has_vent(shore, first, short) and has_vent(shore, second, long)
  require short.mouth == long.mouth and short.route.size < long.route.size
  claim first.band < second.band and not is_open_in(shore, second.band, short)

  // If the shorter way were still open, it would have been the one that was found.
  prove not is_open_in(shore, second.band, short)

  if second.band <= first.band { stays_open_lower(shore, second.band, first.band, short) }
}

proof fn stays_open_lower(shore: Shore, low: Band, high: Band, vent: Vent) {
  require low <= high and is_open_in(shore, high, vent)
  require Set.of(air.divide(shore, low).sky) returns _
    and Set.of(air.divide(shore, high).sky) returns _
  claim is_open_in(shore, low, vent)

  air.sky_only_shrinks(shore, low, high)
}
