// The listener's own version of each coast, which the browser keeps between visits.
import storage
import ../coasts/places { Place }
import ../coasts/presets { Preset }
import ../coasts/shelving { Listing, Shelf }
import ../rules/coast { Coast }

live slot = storage.slot("coasts", Shelf())

pub live menu = @slot.value.menu()

pub fn last_open() -> Listing { @slot.value.last_opened() }
pub fn listing(place: Place) -> Listing { @slot.value.listing(place) }
pub fn has(listing: Listing) -> Bool { @slot.value.has(listing) }

pub fn saved_code(place: Place) -> Text { @slot.value.codes.get(place.key()) else "" }

// The coast as it was before the listener changed it. The page's first version didn't keep that for
// a shared one.
pub fn original(place: Place) -> Coast {
  if place is :preset(preset) { return preset.coast() }
  Coast.from_code(@slot.value.originals.get(place.key()) else "") else Preset.bare.coast()
}

pub fn load(place: Place) -> Coast { Coast.from_code(saved_code(place)) else original(place) }

pub fn save(listing: Listing, made: Coast) {
  code = made.code()
  @slot.change(it => it.save(listing, code))
}

// Keeps a coast that has come by a link, and returns its place.
pub fn receive(received: Coast) -> Place {
  code = received.code()
  @slot.change(it => it.receive(code))
}

pub fn remove(listing: Listing) { @slot.change(it => it.remove(listing)) }

pub fn note_open(place: Place) -> Listing { @slot.change(it => it.note_open(place)) }
