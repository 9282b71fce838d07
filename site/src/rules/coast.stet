// Everything that a listener makes, and the code by which it's saved or shared.
import ./cliff { Cliff, Ground }
import ./grid { Cell, cell_count }
import ./pitch { Tuning }
import ./sea { Sea, Swell, SwellHeight, SwellPeriod, Tide, TideHeight, TidePeriod, most_swells }

pub data Coast { cliff: Cliff, sea: Sea, tuning: Tuning }

// Gives the tuning, the tide, the swells and the cliff, as in
// "fog.300-850-120.130-70_70-43.4o60r…".
pub fn Coast.code(self) -> Text {
  tide = "{@sea.tide.low}-{@sea.tide.high}-{@sea.tide.period}"
  swells = @sea.swells.map(swell => "{swell.height}-{swell.period}").join("_")
  "{@tuning.name}.{tide}.{swells}.{write_cliff(@cliff)}"
}

pub fn Coast.from_code(code: Str) -> Coast? {
  [tuning, tide, swells, cells] = code.split('.').list() else return none
  Coast {
    cliff: try read_cliff(cells),
    sea: try read_sea(tide, swells),
    tuning: try Tuning.from_name(tuning),
  }
}

fn read_sea(tide: Str, swell_codes: Str) -> Sea? {
  var swells = List<Swell>()
  for code in swell_codes.split('_') { swells.push(try read_swell(code)) }
  if 2 <= swells.size <= most_swells { Sea { swells, tide: try read_tide(tide) } } else { none }
}

fn read_swell(code: Str) -> Swell? {
  [some(height), some(period)] = numbers_in(code) else return none
  Swell { height: try SwellHeight.of(height), period: try SwellPeriod.of(period) }
}

fn read_tide(code: Str) -> Tide? {
  [some(low), some(high), some(period)] = numbers_in(code) else return none
  if low > high { return none }
  Tide {
    low: try TideHeight.of(low),
    high: try TideHeight.of(high),
    period: try TidePeriod.of(period),
  }
}

fn numbers_in(code: Str) -> List<Int?> { code.split('-').list().map(part => part.to_int()) }

table mark_for(ground: Ground) -> Char {
  :rock       => 'r'
  :open       => 'o'
  :vent       => 'v'
  :sluice(:a) => 'a'
  :sluice(:b) => 'b'
  :sluice(:c) => 'c'
}

const grounds: List<Ground> = [:rock, :open, :vent, :sluice(:a), :sluice(:b), :sluice(:c)]

// Each run of like cells is written as its length and a letter.
fn write_cliff(carved: Cliff) -> Text {
  var code = "", run = 0
  for cell in 0..cell_count {
    run += 1
    if cell + 1 < cell_count and carved.at(cell + 1) == carved.at(cell) { continue }
    code += "{run}{mark_for(carved.at(cell))}"
    run = 0
  }

  code
}

// This carves a fresh cliff, so a code can't describe one that a listener couldn't make.
fn read_cliff(code: Str) -> Cliff? {
  var carved = Cliff(), done = 0, run = 0
  for mark in code.chars {
    if mark.to_digit(10) is some(digit) {
      run = run * 10 + digit
      if done + run > cell_count { return none }
    } else {
      ground = try grounds.first_where(it => mark_for(it) == mark)
      for cell in done..done + run { carved.lay(cell, ground) }
      (done, run) = (done + run, 0)
    }
  }

  if done == cell_count { carved } else { none }
}
