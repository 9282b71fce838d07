// A cliff as an instrument: its pockets at every height of the water. This is worked out once for
// each change to the cliff, so that a frame only has to look its pockets up.
import ./air
import ./bays { Source, Waters }
import ./cliff { Cliff }
import ./grid { Cell, column_of }
import ./pockets { Pocket, find_pockets, share_no_mouth }
import ./vents { Mouth }
import ./water { Band, Shore, band_count }

// A voice is a vent's mouth. That stays where it is while the pockets behind it split and join.
pub type Organ {
  pub readonly shore: Shore,
  layers: List<List<Pocket>>,
  pub readonly voices: List<Mouth>,
} where layers.size == band_count
  claim every band: Band { share_no_mouth(@layers[band]) }
  claim every band: Band {
    every pocket in @layers[band] { pocket.band == band }
  }
  claim every band: Band {
    every pocket in @layers[band] {
      every vent in pocket.vents { @shore.source_at(vent.mouth.inside) == pocket.source }
    }
  }
  claim are_voices_of(@layers, @voices)

spec fn opens_at(layer: [Pocket], mouth: Mouth) -> Bool {
  any pocket in layer {
    any vent in pocket.vents { vent.mouth == mouth }
  }
}

// Every vent's mouth is listed once, and nothing else is.
spec fn are_voices_of(layers: [List<Pocket>], voices: [Mouth]) -> Bool {
  voices.all_distinct(mouth => mouth) and every mouth: Mouth {
    voices.has(mouth) == any layer in layers { opens_at(layer, mouth) }
  }
}

pub fn Organ.new(take carved: Cliff) -> Organ {
  claim result.shore.cliff == old carved
  claim every band: Band { result.pockets(band) == find_pockets(result.shore, band) }

  shore = Shore(carved)
  layers = List.filled_by(band_count, band => find_pockets(shore, band))
  voices = list_voices(layers)
  Organ { shore, layers, voices }
}

// The pockets with all of the water in one band.
pub fn Organ.pockets(self, band: Band) -> [Pocket] { @layers[band] }

// The pockets with each water in its own band. No air passes from one water's caves to another's,
// except by the high sky, so each has the pockets that it would if the others were level with it.
pub fn Organ.pockets_at(self, bands: Waters<Band>) -> List<Pocket> {
  claim every pocket in result { @layers[bands.of(pocket.source)].has(pocket) }
  claim every source: Source {
    every pocket in @layers[bands.of(source)] { pocket.source != source or result.has(pocket) }
  }

  @pockets_of(:sea, bands.sea)
    + @pockets_of(:bay(:a), bands.bays.a)
    + @pockets_of(:bay(:b), bands.bays.b)
    + @pockets_of(:bay(:c), bands.bays.c)
}

fn Organ.pockets_of(self, source: Source, band: Band) -> List<Pocket> {
  @layers[band].filter(pocket => pocket.source == source)
}

pub fn Organ.source_of(self, mouth: Mouth) -> Source { @shore.source_at(mouth.inside) }

// Every air cell belongs to exactly one pocket or the open sky, however the levels differ. Whether
// a cell is air, and whether it's sky, go by its own water.
pub proof fn air_has_one_owner(carved: Cliff, bands: Waters<Band>, cell: Cell) {
  require Organ(carved) returns _ and Organ(carved).pockets_at(bands) returns _

  spec instrument = Organ(carved)
  spec band = bands.of(instrument.shore.source_at(cell))
  spec in_pockets = instrument.pockets_at(bands).count(pocket => pocket.cells.has(cell))
  spec in_sky = if air.divide(instrument.shore, band).sky.has(cell) { 1 } else { 0 }
  claim in_pockets + in_sky == if instrument.shore.is_air(cell, band) { 1 } else { 0 }

  proof only_its_own_water_has(instrument, bands, cell)
  proof count_by_cells(instrument.pockets(band), air.divide(instrument.shore, band).pockets, cell)
}

proof fn only_its_own_water_has(instrument: Organ, bands: Waters<Band>, cell: Cell) {
  spec own = instrument.shore.source_at(cell)

  require every band: Band {
    every pocket in instrument.pockets(band) { pocket.source == own or not pocket.cells.has(cell) }
  }

  claim instrument.pockets_at(bands).count(pocket => pocket.cells.has(cell))
    == instrument.pockets(bands.of(own)).count(pocket => pocket.cells.has(cell))

  count_in_water(instrument.pockets(bands.sea), :sea, own, cell)
  count_in_water(instrument.pockets(bands.bays.a), :bay(:a), own, cell)
  count_in_water(instrument.pockets(bands.bays.b), :bay(:b), own, cell)
  count_in_water(instrument.pockets(bands.bays.c), :bay(:c), own, cell)
}

proof fn count_in_water(layer: [Pocket], source: Source, own: Source, cell: Cell) {
  require every pocket in layer { pocket.source == own or not pocket.cells.has(cell) }
  claim layer.filter(pocket => pocket.source == source).count(pocket => pocket.cells.has(cell))
    == if source == own { layer.count(pocket => pocket.cells.has(cell)) } else { 0 }

  if layer.size > 0 { count_in_water(layer[..layer.size - 1], source, own, cell) }
}

proof fn count_by_cells(layer: [Pocket], divided: [List<Cell>], cell: Cell) {
  require layer.size == divided.size and every i, pocket in layer { pocket.cells == divided[i] }
  claim layer.count(pocket => pocket.cells.has(cell)) == divided.count(cells => cells.has(cell))

  if layer.size > 0 {
    count_by_cells(layer[..layer.size - 1], divided[..layer.size - 1], cell)
  }
}

// Voices are numbered from the sea inland.
pub fn Organ.voice_at(self, mouth: Mouth) -> Size {
  @voices.find(mouth) else panic("every vent's mouth is a voice")
}

fn list_voices(layers: [List<Pocket>]) -> List<Mouth> {
  claim are_voices_of(layers, result)
  claim every i in 1..result.size {
    column_of(result[i - 1].outside) <= column_of(result[i].outside)
  }

  mouths = Set.of(layers.flat_map(layer => mouths_of(layer)))
  mouths.keys().sorted_by(mouth => (column_of(mouth.outside), mouth.outside, mouth.inside))
}

fn mouths_of(layer: [Pocket]) -> List<Mouth> {
  claim every mouth: Mouth { result.has(mouth) == opens_at(layer, mouth) }

  layer.flat_map(pocket => pocket.vents.map(vent => vent.mouth))
}
