test "a place comes back from its key" (place: Place) {
  expect Place.from_key(place.key()) == place
}

test "a link only gets a new place if no shared one has its coast" {
  codes = Map<Text, Text>.of([("bare", "c"), ("shared", "a"), ("shared_2", "b")], pair => pair)
  expect ["a", "b", "c"].map(code => place_for(code, codes).label())
    == ["Shared with you", "Shared with you (2)", "Shared with you (3)"]
}

test "a link finds its coast beyond a gap, and only a new one fills the gap" {
  codes = Map<Text, Text>.of([("shared_10", "a"), ("shared_2", "b")], pair => pair)
  expect shared_numbers(codes) == [2, 10]
  expect ["a", "b", "c"].map(code => place_for(code, codes).label())
    == ["Shared with you (10)", "Shared with you (2)", "Shared with you"]
}
