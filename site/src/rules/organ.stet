// A cliff as an instrument: its pockets at every height of the sea. This is worked out once for
// each change to the cliff, so that a frame only has to look its pockets up.
import ./cliff { Cliff }
import ./grid { column_of }
import ./pockets { Pocket, find_pockets }
import ./vents { Mouth }
import ./water { Band, Shore, band_count }

// A voice is a vent's mouth. That stays where it is while the pockets behind it split and join.
pub type Organ {
  pub readonly shore: Shore,
  layers: List<List<Pocket>>,
  pub readonly voices: List<Mouth>,
} where layers.size == band_count

pub fn Organ.new(take carved: Cliff) -> Organ {
  claim every band: Band { result.pockets(band) == find_pockets(result.shore, band) }

  shore = Shore(carved)
  layers = List.filled_by(band_count, band => find_pockets(shore, band))
  voices = list_voices(layers)
  Organ { shore, layers, voices }
}

pub fn Organ.pockets(self, band: Band) -> [Pocket] { @layers[band] }

// Voices are numbered from the sea inland.
pub fn Organ.voice_at(self, mouth: Mouth) -> Size {
  @voices.find(mouth) else panic("every vent's mouth is a voice")
}

fn list_voices(layers: [List<Pocket>]) -> List<Mouth> {
  var mouths = Set<Mouth>()
  for layer in layers {
    for pocket in layer {
      for vent in pocket.vents { mouths.add(vent.mouth) }
    }
  }

  mouths.keys().sorted_by(mouth => (column_of(mouth.outside), mouth.outside, mouth.inside))
}
