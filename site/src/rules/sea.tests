import ./bays { all_sources }
import ./lineup { Slot }

const flat = Swell { height: 0, period: 40 }

fn run(edit waves: Waves, sea: Sea, seconds: Int, held: TideHeight? = none) -> Int {
  for _ in 0..seconds * 50 { _ = waves.advance(sea, Lineup(), held, 20) }
  (waves.levels.sea + centimeter / 2) / centimeter
}

test "swells add up" {
  swells = [Swell { height: 100, period: 40 }, Swell { height: 200, period: 120 }]
  sea = Sea { swells, tide: Tide { low: 500, high: 500, period: 60 } }
  var waves = Waves(sea)
  expect sea.reach(:sea) == (3_500_000, 6_500_000)
  expect run(edit waves, sea, 1) == 500 + 50 + 50
  expect run(edit waves, sea, 2) == 500 - 50 + 100
}

test "the tide goes up to high water, and down to low" {
  sea = Sea { swells: [flat, flat], tide: Tide { low: 300, high: 700, period: 120 } }
  var waves = Waves(sea)
  expect waves.is_tide_rising() and run(edit waves, sea, 30) == 700
  expect run(edit waves, sea, 59) == 300 and not waves.is_tide_rising()
}

test "a held tide comes to a dead stop, and goes on from there" {
  sea = Sea { swells: [flat, flat], tide: Tide { low: 300, high: 700, period: 600 } }
  var waves = Waves(sea)
  _ = run(edit waves, sea, 2, held: 400)
  expect waves.advance(sea, Lineup(), 400, 16).sea
    == Surge { from: 4_000_000, to: 4_000_000, milliseconds: 16 }
  waves.go_on_from(400, sea.tide)
  expect run(edit waves, sea, 1) == 402
}

test "changing a period doesn't make the water jump" {
  var sea = Sea {
    swells: [Swell { height: 200, period: 160 }, flat],
    tide: Tide { low: 500, high: 500, period: 60 },
  }

  var waves = Waves(sea)
  expect run(edit waves, sea, 20) == 600
  sea.swells[0].period = 50
  expect waves.advance(sea, Lineup(), none, 16).sea.to / centimeter == 599
}

test "no sea moves any water faster than 10 m a second" (seas: List<Sea>, held: TideHeight?) {
  var waves = Waves(seas.first() else return)
  for sea in seas {
    surges = waves.advance(sea, Lineup(), held, 100)
    for source in all_sources {
      expect (surges.of(source).to - surges.of(source).from).abs() <= 1_000_000
    }
  }
}

fn in_centimeters(waves: Waves) -> List<Int> {
  all_sources.map(source => (waves.levels.of(source) + centimeter / 2) / centimeter)
}

test "each letter's water is the tide plus its ticked swells, each that late" {
  sea = Sea {
    swells: [
      Swell { height: 100, period: 80, ticks: PerLetter { a: true, b: false, c: false } },
      Swell { height: 200, period: 120, ticks: PerLetter { a: true, b: true, c: false } },
    ],
    tide: Tide { low: 500, high: 500, period: 60 },
    lateness: PerLetter { a: 60, b: 10, c: 0 },
  }

  var waves = Waves(sea)
  expect in_centimeters(waves) == [500, 500 + 50, 500 - 50, 500]
  _ = run(edit waves, sea, 4)
  expect in_centimeters(waves) == [500 + 87, 500 - 50 - 87, 500 + 100, 500]
  expect sea.reach(:bay(:b)) == (4_000_000, 6_000_000)
}

test "a bay has the tide as it is now, held or running, however late its swells are" {
  held: TideHeight? = each(none, some(350))
  sea = Sea {
    swells: [flat, flat],
    tide: Tide { low: 300, high: 700, period: 30 },
    lateness: for_each_letter(_ => 80),
  }

  var waves = Waves(sea)
  level = run(edit waves, sea, 3, held)

  // A tenth of its turn takes the running tide to 6.18 m, and its easing trails that by 4 cm.
  expect level == (held else 614) and in_centimeters(waves) == [level; 4]
}

test "a bay's water stays within 0 and 12 m" {
  (tide, seconds, level) = each((100, 8, 0), (1100, 4, highest_level))
  gale = Swell { height: 200, period: 80 }
  sea = Sea { swells: [gale, gale], tide: Tide { low: tide, high: tide, period: 60 } }
  var waves = Waves(sea)
  _ = run(edit waves, sea, seconds)
  expect waves.levels.of(:bay(:a)) == level
}

test "a letter's settings move no other water" (
  sea: Sea,
  changes: List<(Lateness, [Bool; most_swells])>,
) {
  letter = each(Letter.a, :b, :c)
  var changed = sea, waves = Waves(sea), changed_waves = Waves(sea)
  for (lateness, ticks) in changes {
    changed.lateness.set(letter, lateness)
    for i in 0..sea.swells.size { changed.swells[i].ticks.set(letter, ticks[i]) }
    surges = waves.advance(sea, Lineup(), none, 100)
    changed_surges = changed_waves.advance(changed, Lineup(), none, 100)
    for source in all_sources {
      expect source == :bay(letter) or surges.of(source) == changed_surges.of(source)
    }
  }
}

test "any sea goes on without a swell just as it would with that swell flat" (
  first: Sea,
  extra: Swell,
  removals: List<Slot>,
) {
  var sea = first, lineup = Lineup(), waves = Waves(first)
  for removed in removals {
    if sea.swells.size == 2 { sea.swells.push(extra) }
    _ = waves.advance(sea, lineup, none, 700)
    var flattened = copy sea, flattened_waves = copy waves
    flattened_lineup = lineup
    flattened.swells[removed].height = 0

    _ = sea.swells.remove(removed)
    lineup = lineup.without(removed)
    for _ in 0..5 {
      expect waves.advance(sea, lineup, none, 300)
        == flattened_waves.advance(flattened, flattened_lineup, none, 300)
    }
  }
}
