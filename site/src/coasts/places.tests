test "a place comes back from its key" (place: Place) {
  expect Place.from_key(place.key()) == place
}

test "a link only gets a new place if no shared one has its coast" {
  codes = Map<Text, Text>.of([("bare", "c"), ("shared", "a"), ("shared_2", "b")], pair => pair)
  expect ["a", "b", "c"].map(code => place_for(code, codes).label())
    == ["Shared with you", "Shared with you (2)", "Shared with you (3)"]
}
