import ./letters { PerLetter }
import ./sketches { sketch, twins, twins_code }

test "a coast comes back from its code" (
  strokes: List<(Cell, Cell, Ground)>,
  sea: Sea,
  tuning: Tuning,
) {
  var made = Coast { cliff: Cliff(), sea, tuning }
  for (from, to, ground) in strokes {
    if ground is :sluice(_) { made.cliff.carve_line(from, to, 1, :open) }
    made.cliff.carve_line(from, to, 1, ground)
  }

  expect Coast.from_code(made.code()) == made
}

const sample = "fog.300-850-120.130-70_70-43.267r2v2o2033r"
const lettered = "fog.300-850-120.130-70_70-43.40-0-1_20-1-1_0-1-0.267r2a2o2033r"

test "a code that was written by hand" {
  swells = [Swell { height: 130, period: 70 }, Swell { height: 70, period: 43 }]
  expected = Sea { swells, tide: Tide { low: 300, high: 850, period: 120 } }
  expect Coast.from_code(sample) == Coast { cliff: sketch("||.."), sea: expected, tuning: :fog }
}

test "a code has each sluice's letter, and can't put one in the sea" {
  expect Coast.from_code(sample.replace("267r2v2o", "266r2a1b1c1o"))?.cliff == sketch("ABC.")
}

test "a code that's cut short is refused" {
  code = each(sample, lettered)
  for size in 0..code.size { expect Coast.from_code(code.first_bytes(size)) is none }
}

test "a code with a bad part is refused" {
  (good, bad) = each(
    ("fog", "sleet"),
    ("300-850", "850-300"),
    ("-120", "-0"),
    ("130-", "900-"),
    ("_70-43", ""),
    ("_70-43", "_70-43_70-43_70-43"),
    ("2v", "2x"),
    ("2033r", "2034r"),
    ("2033r", "99999999999999999999999r"),
  )
  expect Coast.from_code(sample.replace(good, bad)) is none
}

test "a code with settings that was written by hand" {
  made = Coast.from_code(lettered) else panic("it wasn't read")
  expect made.sea.lateness == PerLetter { a: 40, b: 20, c: 0 }
  expect made.sea.swells.map(swell => swell.ticks)
    == [PerLetter { a: false, b: true, c: true }, PerLetter { a: true, b: true, c: false }]
}

test "a code with bad settings is refused" {
  bad = each(
    "81-0-1_",
    "-1-0-1_",
    "40-0_",
    "40-0-1-1_",
    "40-2-1_",
    "40-x-1_",
    "_",
    "",
    "40-0-1_40-0-1_",
    "40-0-1.",
  )
  expect Coast.from_code(lettered.replace("40-0-1_", bad)) is none
}

test "a coast with no sluices or settings has the code that it had before there were any" {
  made = Coast.from_code(twins_code) else panic("it wasn't read")
  expect made.code() == twins_code and made.cliff == twins()
}
