// How high the water can stand, and which cells it fills.
import ./bays { Source, Waters, are_kept_apart, find_sources, for_each_water }
import ./cliff { Cliff }
import ./flood { flood }
import ./grid { Cell, cell_count, row_of }
import ./letters { Letter }

// Heights are whole micrometers, which is fine enough for the slowest tide to move in every frame.
pub const meter = 1_000_000
pub const cell_height = meter / 2

// A water is in band n while its surface is somewhere in row n. Pockets only split and join as
// their own water goes from one band to the next.
pub const band_count = 24
pub const highest_level = band_count * cell_height - 1

pub type Band = Int where 0 <= it < band_count
pub type Level = Int where 0 <= it <= highest_level

pub fn band_of(level: Level) -> Band { level / cell_height }

pub fn bands_of(levels: Waters<Level>) -> Waters<Band> {
  for_each_water(source => band_of(levels.of(source)))
}

// A tidal cell fills and drains with its own water, which is its bay's or else the sea's. A pool
// lies behind a sill that the water can top, so it's always full. No water gets to a dry cell.
pub type Wetness = dry | tidal | pool

// A cliff with the sea let in.
pub type Shore { pub readonly cliff: Cliff, wetness: List<Wetness>, sources: List<Source> }
  where wetness.size == cell_count and sources.size == cell_count
  claim are_kept_apart(@cliff, @sources)
  claim every cell: Cell {
    if @cliff.at(cell) == :rock or row_of(cell) >= band_count { @wetness[cell] == :dry }
  }

pub fn Shore.new(take carved: Cliff) -> Shore {
  claim result.cliff == old carved

  var wetness = List.filled(cell_count, Wetness.dry)
  for band in 0..band_count {
    for cell in sea_at(carved, band) {
      if wetness[cell] == :dry {
        wetness[cell] = if row_of(cell) == band { :tidal } else { :pool }
      }
    }
  }

  sources = find_sources(carved)
  Shore { cliff: carved, wetness, sources }
}

// The cells that the sea gets to without rising above this band.
fn sea_at(carved: Cliff, band: Band) -> List<Cell> {
  claim every cell in result { row_of(cell) <= band and carved.at(cell) != :rock }

  var is_taken = List.filled(cell_count, false)
  flood(edit is_taken, 0, (_, to) => row_of(to) <= band and carved.at(to) != :rock)
}

pub fn Shore.wetness_at(self, cell: Cell) -> Wetness { @wetness[cell] }
pub fn Shore.source_at(self, cell: Cell) -> Source { @sources[cell] }
pub fn Shore.has_bay(self, letter: Letter) -> Bool { @sources.has(:bay(letter)) }

// The bays' waters that have a cell which they didn't have before.
pub fn Shore.bays_grown_since(self, before: Shore) -> List<Source> {
  var grown = Set<Source>()
  for cell, source in @sources {
    if source != :sea and source != before.sources[cell] { grown.add(source) }
  }

  grown.keys()
}

// A cell that the surface runs through has air in its upper part, and so counts as an air cell.
pub fn Shore.is_air(self, cell: Cell, band: Band) -> Bool {
  claim if @cliff.at(cell) is :rock | :sluice(_) { not result }

  if not @cliff.at(cell).holds_air() { return false }
  match @wetness[cell] {
    :dry => true
    :tidal => row_of(cell) >= band
    :pool => false
  }
}

pub fn Shore.is_surface(self, cell: Cell, band: Band) -> Bool {
  @wetness[cell] == :tidal and row_of(cell) == band
}
