// The places on the menu: the coasts that come with the page, and those that have come by links.
import ./presets { Preset }

// Shared coasts are numbered from 1. One that's removed leaves a gap, which the next link fills.
pub type Place = preset(Preset) | shared(Int)

// The coast that opens when there's no other to go back to.
pub const home = Place.preset(:gannet_head)

// What the place is saved under, so these can't change.
pub fn Place.key(self) -> Text {
  match self {
    :preset(preset) => preset.name
    :shared(1) => "shared"
    :shared(number) => "shared_{number}"
  }
}

pub fn Place.from_key(key: Str) -> Place? {
  if Preset.from_name(key) is some(preset) { return Place.preset(preset) }
  if key == "shared" { return Place.shared(1) }
  Place.shared(try (try key.strip_prefix("shared_")).to_int())
}

// So no two places are saved under one key.
claim every place: Place { Place.from_key(place.key()) == place }

pub fn Place.label(self) -> Text {
  match self {
    :preset(preset) => preset.label
    :shared(1) => "Shared with you"
    :shared(number) => "Shared with you ({number})"
  }
}

// The numbers of the shared coasts among the saved `codes`, from the lowest.
pub fn shared_numbers(codes: Map<Text, Text>) -> List<Int> {
  claim every number: Int { result.has(number) == codes.has(Place.shared(number).key()) }

  var numbers = List<Int>()
  for key, _ in codes {
    invariant every number: Int {
      numbers.has(number)
        == (codes.has(Place.shared(number).key()) and not _rest.has(Place.shared(number).key()))
    }

    if Place.from_key(key) is some(:shared(number)) and Place.shared(number).key() == key {
      numbers.push(number)
    }
  }

  numbers.sorted()
}

// Finds a place for a link's code among the saved `codes`. That's a shared one that already has
// just this coast, or else the lowest that's free.
pub fn place_for(code: Str, codes: Map<Text, Text>) -> Place {
  // A link never takes the place of a different coast.
  claim result is :shared(_)
  claim if codes.get(result.key()) is some(saved) { saved == code }

  // It only gets a new place if no shared coast is the same, and then it leaves no gap below.
  claim if not codes.has(result.key()) and result is :shared(chosen) {
    chosen >= 1
      and (every lower in 1..chosen { codes.has(Place.shared(lower).key()) })
      and (every number: Int { codes.get(Place.shared(number).key()) != code })
  }

  for number in shared_numbers(codes) {
    if codes.get(Place.shared(number).key()) == code { return :shared(number) }
  }

  var free = 1
  while codes.has(Place.shared(free).key()) {
    invariant free >= 1 and every lower in 1..free { codes.has(Place.shared(lower).key()) }

    free += 1
  }

  :shared(free)
}
