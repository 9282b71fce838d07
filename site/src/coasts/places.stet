// The places on the menu: the coasts that come with the page, and those that have come by links.
import ./presets { Preset }

// Shared coasts are numbered from 1, in the order that they came.
pub type Place = preset(Preset) | shared(Int)

// What the place is saved under, so these can't change.
pub fn Place.key(self) -> Text {
  match self {
    :preset(preset) => preset.name
    :shared(1) => "shared"
    :shared(number) => "shared_{number}"
  }
}

pub fn Place.from_key(key: Str) -> Place? {
  if Preset.from_name(key) is some(preset) { return Place.preset(preset) }
  if key == "shared" { return Place.shared(1) }
  Place.shared(try (try key.strip_prefix("shared_")).to_int())
}

// So no two places are saved under one key.
claim every place: Place { Place.from_key(place.key()) == place }

pub fn Place.label(self) -> Text {
  match self {
    :preset(preset) => preset.label
    :shared(1) => "Shared with you"
    :shared(number) => "Shared with you ({number})"
  }
}

// Finds a place for a link's code among the saved `codes`. That's a shared one that already has
// just this coast, or else a new one.
pub fn place_for(code: Str, codes: Map<Text, Text>) -> Place {
  // A link never takes the place of a different coast.
  claim result is :shared(_)
  claim if codes.get(result.key()) is some(saved) { saved == code }

  var number = 1
  while codes.get(Place.shared(number).key()) is some(saved) and saved != code { number += 1 }
  :shared(number)
}
