// What the browser keeps of each coast, and the ways in which that can change.
import json { Json }
import ./places { Place, home, place_for, shared_numbers }
import ./presets { Preset }

// One coast, as opposed to whichever has its place now. A tab that has been asleep may not know
// that its coast has been removed, or that a new link has taken the name.
pub data Listing { place: Place, earlier_removals: Int }

// `codes` has the coasts as they are now, `originals` has the shared ones as they came, and
// `removals` counts those that have been removed. All three go by each place's key.
pub type Shelf {
  pub readonly codes: Map<Text, Text> = Map(),
  pub readonly originals: Map<Text, Text> = Map(),
  removals: Map<Text, Int> = Map(),
  last_open: Text = "",
}

pub Shelf is Json

pub fn Shelf.new() -> Shelf { Shelf {} }

pub fn Shelf.menu(self) -> List<Place> {
  Preset.all.map(preset => Place.preset(preset))
    + shared_numbers(@codes).map(number => Place.shared(number))
}

pub fn Shelf.listing(self, place: Place) -> Listing {
  Listing { place, earlier_removals: @removals.get(place.key()) else 0 }
}

pub fn Shelf.has(self, listing: Listing) -> Bool {
  listing.place is :preset(_)
    or (@codes.has(listing.place.key()) and listing == @listing(listing.place))
}

spec fn Shelf.has_removed(self, listing: Listing) -> Bool {
  listing.place is :shared(_)
    and listing.earlier_removals < @listing(listing.place).earlier_removals
}

// Every other coast has the same place, the same changes and the same original on both shelves.
spec fn differ_only_at(place: Place, before: Shelf, after: Shelf) -> Bool {
  every other: Place {
    spec key = other.key()
    other == place
      or (after.codes.get(key) == before.codes.get(key)
        and after.originals.get(key) == before.originals.get(key)
        and after.listing(other) == before.listing(other))
  }
}

spec fn nothing_comes_back(before: Shelf, after: Shelf) -> Bool {
  every listing: Listing {
    if before.has_removed(listing) { after.has_removed(listing) and not after.has(listing) }
  }
}

pub fn Shelf.save(edit self, listing: Listing, code: Str) {
  claim if (old self).has(listing) {
    @has(listing) and @codes.get(listing.place.key()) == code and @originals == old @originals
  } else {
    identical(self, old self)
  }

  claim differ_only_at(listing.place, old self, self) and nothing_comes_back(old self, self)

  if @has(listing) { @codes[listing.place.key()] = code }
}

// Keeps a coast that has come by a link, and returns its place.
pub fn Shelf.receive(edit self, code: Str) -> Place {
  claim result == place_for(code, old @codes) and @codes.get(result.key()) == code
  claim differ_only_at(result, old self, self) and nothing_comes_back(old self, self)

  // A new coast inherits nothing from one that once had its name.
  claim if not (old @codes).has(result.key()) { @originals.get(result.key()) == code }

  place = place_for(code, @codes)
  key = place.key()
  if not (@codes.has(key) and @originals.has(key)) { @originals[key] = code }
  @codes[key] = code
  place
}

// Forgets a shared coast. The page's own can't be removed.
pub fn Shelf.remove(edit self, listing: Listing) {
  spec key = listing.place.key()
  claim if listing.place is :shared(_) and (old self).has(listing) {
    @has_removed(listing) and not @codes.has(key) and not @originals.has(key)
  } else {
    identical(self, old self)
  }

  // Removing a coast changes no other coast.
  claim differ_only_at(listing.place, old self, self) and nothing_comes_back(old self, self)

  if listing.place is :preset(_) or not @has(listing) { return }
  _ = @codes.swap_remove(listing.place.key())
  _ = @originals.swap_remove(listing.place.key())
  @removals[listing.place.key()] = listing.earlier_removals + 1
}

pub fn Shelf.note_open(edit self, place: Place) -> Listing {
  claim identical(self, Shelf { ..old self, last_open: @last_open })

  @last_open = place.key()
  @listing(place)
}

pub fn Shelf.last_opened(self) -> Listing {
  claim @has(result)

  last = @listing(Place.from_key(@last_open) else home)
  if @has(last) { last } else { @listing(home) }
}
