const flat = Swell { height: 0, period: 40 }

fn run(edit waves: Waves, sea: Sea, seconds: Int, held: TideHeight? = none) -> Int {
  for _ in 0..seconds * 50 { _ = waves.advance(sea, held, 20) }
  (waves.level + centimeter / 2) / centimeter
}

test "swells add up" {
  swells = [Swell { height: 100, period: 40 }, Swell { height: 200, period: 120 }]
  sea = Sea { swells, tide: Tide { low: 500, high: 500, period: 60 } }
  var waves = Waves(sea)
  expect sea.reach() == (3_500_000, 6_500_000)
  expect run(edit waves, sea, 1) == 500 + 50 + 50
  expect run(edit waves, sea, 2) == 500 - 50 + 100
}

test "the tide goes up to high water, and down to low" {
  sea = Sea { swells: [flat, flat], tide: Tide { low: 300, high: 700, period: 120 } }
  var waves = Waves(sea)
  expect waves.is_tide_rising() and run(edit waves, sea, 30) == 700
  expect run(edit waves, sea, 59) == 300 and not waves.is_tide_rising()
}

test "a held tide comes to a dead stop, and goes on from there" {
  sea = Sea { swells: [flat, flat], tide: Tide { low: 300, high: 700, period: 600 } }
  var waves = Waves(sea)
  _ = run(edit waves, sea, 2, held: 400)
  expect waves.advance(sea, 400, 16) == Surge { from: 4_000_000, to: 4_000_000, milliseconds: 16 }
  waves.go_on_from(400, sea.tide)
  expect run(edit waves, sea, 1) == 402
}

test "changing a period doesn't make the water jump" {
  var sea = Sea {
    swells: [Swell { height: 200, period: 160 }, flat],
    tide: Tide { low: 500, high: 500, period: 60 },
  }

  var waves = Waves(sea)
  expect run(edit waves, sea, 20) == 600
  sea.swells[0].period = 50
  expect waves.advance(sea, none, 16).to / centimeter == 599
}

test "no sea moves the water faster than 10 m a second" (seas: List<Sea>, held: TideHeight?) {
  var waves = Waves(seas.first() else return)
  for sea in seas {
    surge = waves.advance(sea, held, 100)
    expect (surge.to - surge.from).abs() <= 1_000_000
  }
}
