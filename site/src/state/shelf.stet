// The listener's own version of each coast, which the browser keeps between visits.
import json { Json }
import storage
import ../coasts/places { Place, place_for }
import ../coasts/presets { Preset }
import ../rules/coast { Coast }

// `codes` has the coasts as they are now, and `originals` has the shared ones as they came. Both go
// by each place's key.
data Shelf {
  codes: Map<Text, Text> = Map(),
  originals: Map<Text, Text> = Map(),
  last_open: Text = "",
}

Shelf is Json

live slot = storage.slot("coasts", Shelf {})

pub live menu = Preset.all.map(preset => Place.preset(preset))
  + @slot.value.codes.keys().filter_map(key => Place.from_key(key)).filter(it => it is :shared(_))

pub fn last_open() -> Place {
  Place.from_key(@slot.value.last_open) else :preset(:gannet_head)
}

pub fn saved_code(place: Place) -> Text { @slot.value.codes.get(place.key()) else "" }

// The coast as it was before the listener changed it. The page's first version didn't keep that for
// a shared one.
pub fn original(place: Place) -> Coast {
  if place is :preset(preset) { return preset.coast() }
  Coast.from_code(@slot.value.originals.get(place.key()) else "") else Preset.bare.coast()
}

pub fn load(place: Place) -> Coast { Coast.from_code(saved_code(place)) else original(place) }

pub fn save(place: Place, made: Coast) {
  code = made.code()
  @slot.change(it => it.codes[place.key()] = copy code)
}

// Keeps a coast that has come by a link, and returns its place.
pub fn receive(received: Coast) -> Place {
  code = received.code()
  @slot.change(it => {
    place = place_for(code, it.codes)
    it.codes[place.key()] = copy code
    if not it.originals.has(place.key()) { it.originals[place.key()] = copy code }
    place
  })
}

pub fn note_open(place: Place) { @slot.change(it => it.last_open = place.key()) }
