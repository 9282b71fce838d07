// The sentence beside the tools, which says what's under the pointer or what to try next.
import ../rules/bays { Waters }
import ../rules/cliff { Cliff }
import ../rules/grid { Cell }
import ../rules/organ { Organ }
import ../rules/pockets { Pocket }
import ../rules/sea { Sea, Tide, TideHeight }
import ../rules/water { Level, band_count, band_of, bands_of }
import ./units { cubic_meters }

// Returns none unless the cell is in a pocket.
pub fn describe(instrument: Organ, cell: Cell, levels: Waters<Level>) -> Text? {
  pocket = try instrument.pockets_at(bands_of(levels)).first_where(it => it.cells.has(cell))
  level = levels.of(pocket.source)
  "A pocket of {cubic_meters(pocket.volume(level))}. {verdict(pocket.surface > 0, pocket.vents.size > 0)}"
}

table verdict(has_water: Bool, has_vent: Bool) -> Str {
  true  | true  => "It sounds whenever the water moves."
  true  | false => "It's silent, since it has no vent to the sky."
  false | true  => "It's silent, since the sea isn't moving in it."
  false | false => "To sound, it needs a way in for the sea, and a vent to the sky."
}

// The next step toward a first note. Returns none once there's a voice that the sea will play.
pub fn advise(instrument: Organ, sea: Sea, held: TideHeight?) -> Text? {
  layers = List.filled_by(band_count, band => instrument.pockets(band))
  wet = layers.flat_map(layer => layer.filter(pocket => pocket.surface > 0))
  voiced = wet.filter(pocket => pocket.vents.size > 0)

  if reaches_any(sea, voiced) { return none }
  if held is some(height) {
    standing = Sea { ..sea, tide: Tide { ..sea.tide, low: height, high: height } }
    if reaches_any(standing, voiced) { return none }
  }

  if voiced.size > 0 {
    return "The sea never stands where your voices wake. Widen the tide, or drag it on the chart."
  }

  if wet.size > 0 {
    return "The sea can squeeze that air. Now choose Vent, and drag from the chamber to the sky."
  }

  if instrument.shore.cliff == Cliff() {
    return "Drag from the sea into the cliff, well under the water, and then up into a chamber."
  }

  "The sea has no air to squeeze yet. Dig a tunnel from the sea, and a chamber that rises above it."
}

fn reaches_any(sea: Sea, sealed: [Pocket]) -> Bool {
  sealed.any(pocket => {
    (trough, crest) = sea.reach(pocket.source)
    band_of(trough) <= pocket.band <= band_of(crest)
  })
}
