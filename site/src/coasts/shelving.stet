// What the browser keeps of each coast, and the ways in which that can change.
import json { Json }
import ./places { Place, place_for, shared_numbers }
import ./presets { Preset }

// `codes` has the coasts as they are now, and `originals` has the shared ones as they came. Both go
// by each place's key.
pub data Shelf {
  codes: Map<Text, Text> = Map(),
  originals: Map<Text, Text> = Map(),
  last_open: Text = "",
}

Shelf is Json

// Every other coast has the same place, the same changes and the same original on both shelves.
spec fn differ_only_at(place: Place, before: Shelf, after: Shelf) -> Bool {
  every other: Place {
    spec key = other.key()
    other == place
      or (after.codes.get(key) == before.codes.get(key)
        and after.originals.get(key) == before.originals.get(key))
  }
}

pub fn Shelf.menu(self) -> List<Place> {
  Preset.all.map(preset => Place.preset(preset))
    + shared_numbers(@codes).map(number => Place.shared(number))
}

pub fn Shelf.save(edit self, place: Place, code: Str) {
  claim @codes.get(place.key()) == code and @originals == old @originals
  claim differ_only_at(place, old self, self)

  @codes[place.key()] = code
}

// Keeps a coast that has come by a link, and returns its place.
pub fn Shelf.receive(edit self, code: Str) -> Place {
  claim @codes.get(result.key()) == code
  claim differ_only_at(result, old self, self)

  // A new coast inherits nothing from one that once had its name.
  claim if not (old @codes).has(result.key()) { @originals.get(result.key()) == code }

  place = place_for(code, @codes)
  key = place.key()
  if not (@codes.has(key) and @originals.has(key)) { @originals[key] = code }
  @codes[key] = code
  place
}

// Forgets a shared coast. The page's own can't be removed.
pub fn Shelf.remove(edit self, place: Place) {
  claim if place is :shared(_) {
    not @codes.has(place.key()) and not @originals.has(place.key())
  } else {
    identical(self, old self)
  }

  // Removing a coast changes no other coast.
  claim differ_only_at(place, old self, self)

  if place is :preset(_) { return }
  _ = @codes.swap_remove(place.key())
  _ = @originals.swap_remove(place.key())
}
