// Everything that a listener makes, and the code by which it's saved or shared.
import ./cliff { Cliff, Ground }
import ./grid { Cell, cell_count }
import ./letters { Letter }
import ./pitch { Tuning }
import ./sea {
  Lateness, Sea, Swell, SwellHeight, SwellPeriod, Tide, TideHeight, TidePeriod, first_lateness,
  first_ticks, most_swells,
}

pub data Coast { cliff: Cliff, sea: Sea, tuning: Tuning }

// Gives the tuning, the tide, the swells and the cliff, as in
// "fog.300-850-120.130-70_70-43.4o60r…". If a letter's settings have been changed, they all go
// before the cliff, where a link that's cut short can't lose them unnoticed.
pub fn Coast.code(self) -> Text {
  tide = "{@sea.tide.low}-{@sea.tide.high}-{@sea.tide.period}"
  swells = @sea.swells.map(swell => "{swell.height}-{swell.period}").join("_")
  letters = if has_first_settings(@sea) { "" } else { "{write_letters(@sea)}." }
  "{@tuning.name}.{tide}.{swells}.{letters}{write_cliff(@cliff)}"
}

pub fn Coast.from_code(code: Str) -> Coast? {
  var parts = code.split('.').list()
  letters: Str? = if parts.size == 5 { parts.remove(3) } else { none }
  [tuning, tide, swells, cells] = parts else return none
  sea = try read_sea(tide, swells)
  Coast {
    cliff: try read_cliff(cells),
    sea: if letters is some(settings) { try with_letters(sea, settings) } else { sea },
    tuning: try Tuning.from_name(tuning),
  }
}

fn has_first_settings(sea: Sea) -> Bool {
  sea.lateness == first_lateness and sea.swells.all(swell => swell.ticks == first_ticks)
}

// Gives each letter's lateness, and then a 1 or a 0 for each swell, as in "40-0-1_20-1-1_20-1-1".
fn write_letters(sea: Sea) -> Text {
  Letter.all
    .map(letter => {
      ticks = sea.swells.map(swell => if swell.ticks.of(letter) { "1" } else { "0" })
      "{sea.lateness.of(letter)}-{ticks.join("-")}"
    })
    .join("_")
}

fn with_letters(take sea: Sea, code: Str) -> Sea? {
  settings = code.split('_').list().map(numbers_in)
  if settings.size != Letter.all.size { return none }
  for at, letter in Letter.all {
    numbers = settings[at]
    if numbers.size != 1 + sea.swells.size { return none }
    sea.lateness.set(letter, try Lateness.of(try numbers[0]))
    for i, tick in numbers[1..] {
      if tick != 0 and tick != 1 { return none }
      sea.swells[i].ticks.set(letter, tick == 1)
    }
  }

  sea
}

fn read_sea(tide: Str, swell_codes: Str) -> Sea? {
  var swells = List<Swell>()
  for code in swell_codes.split('_') { swells.push(try read_swell(code)) }
  if 2 <= swells.size <= most_swells { Sea { swells, tide: try read_tide(tide) } } else { none }
}

fn read_swell(code: Str) -> Swell? {
  [some(height), some(period)] = numbers_in(code) else return none
  Swell { height: try SwellHeight.of(height), period: try SwellPeriod.of(period) }
}

fn read_tide(code: Str) -> Tide? {
  [some(low), some(high), some(period)] = numbers_in(code) else return none
  if low > high { return none }
  Tide {
    low: try TideHeight.of(low),
    high: try TideHeight.of(high),
    period: try TidePeriod.of(period),
  }
}

fn numbers_in(code: Str) -> List<Int?> { code.split('-').list().map(part => part.to_int()) }

table mark_for(ground: Ground) -> Char {
  :rock       => 'r'
  :open       => 'o'
  :vent       => 'v'
  :sluice(:a) => 'a'
  :sluice(:b) => 'b'
  :sluice(:c) => 'c'
}

const grounds: List<Ground> = [:rock, :open, :vent, :sluice(:a), :sluice(:b), :sluice(:c)]

// Each run of like cells is written as its length and a letter.
fn write_cliff(carved: Cliff) -> Text {
  var code = "", run = 0
  for cell in 0..cell_count {
    run += 1
    if cell + 1 < cell_count and carved.at(cell + 1) == carved.at(cell) { continue }
    code += "{run}{mark_for(carved.at(cell))}"
    run = 0
  }

  code
}

// This carves a fresh cliff, so a code can't describe one that a listener couldn't make.
fn read_cliff(code: Str) -> Cliff? {
  var carved = Cliff(), done = 0, run = 0
  for mark in code.chars {
    if mark.to_digit(10) is some(digit) {
      run = run * 10 + digit
      if done + run > cell_count { return none }
    } else {
      ground = try grounds.first_where(it => mark_for(it) == mark)
      for cell in done..done + run { carved.lay(cell, ground) }
      (done, run) = (done + run, 0)
    }
  }

  if done == cell_count { carved } else { none }
}
