// A cliff as an instrument: its pockets at every height of the sea. This is worked out once for
// each change to the cliff, so that a frame only has to look its pockets up.
import ./bays { Source, Waters, all_sources }
import ./cliff { Cliff }
import ./grid { column_of }
import ./pockets { Pocket, find_pockets, share_no_mouth }
import ./vents { Mouth }
import ./water { Band, Shore, band_count }

// A voice is a vent's mouth. That stays where it is while the pockets behind it split and join.
pub type Organ {
  pub readonly shore: Shore,
  layers: List<List<Pocket>>,
  pub readonly voices: List<Mouth>,
} where layers.size == band_count
  claim every band: Band { share_no_mouth(@layers[band]) }
  claim every band: Band {
    every pocket in @layers[band] { pocket.band == band }
  }
  claim every band: Band {
    every pocket in @layers[band] {
      every vent in pocket.vents { @shore.source_at(vent.mouth.inside) == pocket.source }
    }
  }
  claim are_voices_of(@layers, @voices)

spec fn opens_at(layer: [Pocket], mouth: Mouth) -> Bool {
  any pocket in layer {
    any vent in pocket.vents { vent.mouth == mouth }
  }
}

// Every vent's mouth is listed once, and nothing else is.
spec fn are_voices_of(layers: [List<Pocket>], voices: [Mouth]) -> Bool {
  voices.all_distinct(mouth => mouth) and every mouth: Mouth {
    voices.has(mouth) == any layer in layers { opens_at(layer, mouth) }
  }
}

pub fn Organ.new(take carved: Cliff) -> Organ {
  claim result.shore.cliff == old carved
  claim every band: Band { result.pockets(band) == find_pockets(result.shore, band) }

  shore = Shore(carved)
  layers = List.filled_by(band_count, band => find_pockets(shore, band))
  voices = list_voices(layers)
  Organ { shore, layers, voices }
}

// The pockets with all of the water in one band.
pub fn Organ.pockets(self, band: Band) -> [Pocket] { @layers[band] }

// The pockets with each water in its own band. No air passes from one water's caves to another's,
// except by the high sky, so each has the pockets that it would if the others were level with it.
pub fn Organ.pockets_at(self, bands: Waters<Band>) -> List<Pocket> {
  all_sources.flat_map(
    source => @layers[bands.of(source)].filter(pocket => pocket.source == source)
  )
}

pub fn Organ.source_of(self, mouth: Mouth) -> Source { @shore.source_at(mouth.inside) }

// Voices are numbered from the sea inland.
pub fn Organ.voice_at(self, mouth: Mouth) -> Size {
  @voices.find(mouth) else panic("every vent's mouth is a voice")
}

fn list_voices(layers: [List<Pocket>]) -> List<Mouth> {
  claim are_voices_of(layers, result)
  claim every i in 1..result.size {
    column_of(result[i - 1].outside) <= column_of(result[i].outside)
  }

  mouths = Set.of(layers.flat_map(layer => mouths_of(layer)))
  mouths.keys().sorted_by(mouth => (column_of(mouth.outside), mouth.outside, mouth.inside))
}

fn mouths_of(layer: [Pocket]) -> List<Mouth> {
  claim every mouth: Mouth { result.has(mouth) == opens_at(layer, mouth) }

  layer.flat_map(pocket => pocket.vents.map(vent => vent.mouth))
}
