import ./sketches { at, sketch }

test "a cave with a tunnel to the sea fills and drains with it" {
  shore = Shore(sketch("##..\n...."))
  expect shore.is_air(at(13, 5), 4) and not shore.is_surface(at(13, 5), 4)
  expect shore.is_air(at(13, 5), 5) and shore.is_surface(at(13, 5), 5)
  expect not shore.is_air(at(13, 5), 6)
}

test "a cave that only meets the tunnel at a corner stays dry at any tide" {
  shore = Shore(sketch("##..\n..##"))
  expect shore.is_air(at(13, 5), 23) and not shore.is_surface(at(13, 5), 5)
}

test "the sea runs through a vent" { expect Shore(sketch("||..")).wetness_at(at(14, 4)) == :tidal }

test "a basin stays full to its sill when the sea falls" {
  shore = Shore(sketch("....\n##..\n##.."))
  expect [4, 5, 6].map(row => shore.wetness_at(at(13, row))) == [:pool, :pool, :tidal]
  expect not shore.is_air(at(13, 5), 0) and shore.is_air(at(13, 6), 0)
}

expect band_of(499_999) == 0 and band_of(500_000) == 1 and band_of(highest_level) == 23

test "the sea gets through a sluice as through a cave, over the same sills" {
  shore = Shore(sketch(".A..\n##B.\n##.."))
  expect [4, 5, 6].map(row => shore.wetness_at(at(14, row))) == [:pool, :pool, :tidal]
}
