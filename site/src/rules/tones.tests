import ./bays { for_each_water }
import ./cliff { Cliff }
import ./letters { PerLetter }
import ./organ { Organ }
import ./sketches { at, drag, gate, sketch, twins }

// A chamber with 3 m² of floor, which is sealed at 2.5 m and has a vent that's 2 cells long.
const chamber = """
  ||...
  ##...
  ##...
  .....
  """

fn heard(picture: Str, from: Level, to: Level) -> List<Text> {
  instrument = Organ(sketch(picture))
  tones_of(
    instrument.pockets(water.band_of(to)),
    for_each_water(_ => Surge { from, to, milliseconds: 1000 }),
    Voicing { tuning: :wild },
  ).map(tone => "{tone.manner.name} {pitch.name_of(tone.note)} {tone.flow}")
}

test "a swell hoots as it rises, and breathes as it falls" {
  // At 3 m there's 3 m³ of air, and 3000 / √(3 × 4) is 866 Hz.
  expect heard(chamber, 2_900_000, 2_999_999) == ["hooting A♭5 299997"]
  expect heard(chamber, 3_100_000, 3_000_000) == ["breathing A♭5 300000"]
}

test "a hoot doesn't drop out when a move ends exactly on a half meter" {
  expect heard(chamber, 2_900_000, 3_000_000) == ["hooting A♭5 300000"]
}

test "a slow rise only breathes" {
  expect heard(chamber, 3_000_000, 3_001_000) == ["breathing A♭5 3000"]
}

test "a chamber is silent in still water, with its door open, or when it's drowned" {
  expect heard(chamber, 3_100_000, 3_100_000) == []
  expect heard(chamber, 2_100_000, 2_400_000) == []
  expect heard(chamber, 4_100_000, 4_400_000) == []
}

test "a pocket is silent with no vent, with no way in for the sea, or over a still pool" {
  expect heard("##...\n.....", 2_600_000, 2_900_000) == []
  expect heard("||...\n##...", 2_100_000, 2_400_000) == []

  behind_a_pool = """
    |||.
    ###.
    ..#.
    #...
    """
  expect Organ(sketch(behind_a_pool)).pockets(4).map(pocket => pocket.vents.size) == [1]
  expect heard(behind_a_pool, 2_100_000, 2_400_000) == []
  expect heard(behind_a_pool, 2_600_000, 2_900_000).size == 1
}

test "two vents share a pocket's air, and the longer is deeper" {
  two_vents = """
    ||||..
    ##....
    ||....
    ##....
    ......
    """

  // There is 7 m³ of air. The upper crack runs along the roof, so only 3 cells of it count.
  expect heard(two_vents, 2_700_000, 2_500_000) == ["breathing B4 400000", "breathing D♭5 400000"]
}

test "a voice drops as its pocket shrinks, when the sea closes its finger hole" {
  var carved = Cliff()
  drag(edit carved, [(8, 4), (17, 4), (17, 18)], 3, :open)
  drag(edit carved, [(17, 14), (14, 14), (14, 12), (8, 12)], 1, :vent)
  drag(edit carved, [(14, 14), (14, 33)], 1, :vent)
  instrument = Organ(carved)

  // The way out of the cliff's face is in row 12, which the sea covers at 6.5 m.
  (level, volume, length, outlet, name) =
    each((6_300_000, 10_100_000, 6, at(11, 12), "E4"), (6_600_000, 9_200_000, 12, at(13, 24), "C4"))
  [pocket] = instrument.pockets(water.band_of(level)) else panic("not one pocket")
  expect pocket.volume(level) == volume
  expect pocket.vents.map(vent => (Int(vent.route.size), vent.outlet)) == [(length, outlet)]
  surges = for_each_water(_ => Surge { from: level - 1000, to: level, milliseconds: 16 })
  sounding = tones_of([pocket], surges, Voicing { tuning: :fair })
  expect sounding.map(tone => tone.mouth) == instrument.voices
  expect pitch.name_of(sounding[0].note) == name
}

test "each pocket sounds by its own water" {
  var carved = twins()
  gate(edit carved, 30, :b)
  rising = Surge { from: 6_500_000, to: 6_600_000, milliseconds: 1000 }
  (bay, expected) = each((5_600_000, "hooting A3, breathing G3"), (5_500_000, "hooting A3"))
  var surges = for_each_water(_ => rising)
  surges.bays.b = Surge { from: bay, to: 5_500_000, milliseconds: 1000 }

  sealed = Organ(carved).pockets_at(Waters { sea: 13, bays: PerLetter { a: 13, b: 11, c: 13 } })
  expect sealed.map(pocket => pocket.volume(surges.of(pocket.source).to))
    == [13_600_000, 18_000_000]
  expect tones_of(sealed, surges, Voicing { tuning: :fair })
      .map(tone => "{tone.manner.name} {pitch.name_of(tone.note)}")
      .join(", ")
    == expected
}
