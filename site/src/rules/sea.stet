// The swells and the tide, and how they move the water.
import math { tau }
import ./bays { Source, Waters, for_each_water }
import ./letters { Letter, PerLetter, for_each_letter }
import ./lineup { Lineup }
import ./tones { Surge }
import ./water { Level, highest_level, meter }

pub const centimeter = meter / 100
pub const most_swells = 3

// Heights are in centimeters. A swell's is from trough to crest.
pub const highest_swell = 200
pub const lowest_tide = 100
pub const highest_tide = 1100
pub type SwellHeight = Int where 0 <= it <= highest_swell
pub type TideHeight = Int where lowest_tide <= it <= highest_tide

// A swell's period is in tenths of a second, and the tide's is in seconds.
pub const quickest_swell = 20
pub const slowest_swell = 160
pub const quickest_tide = 30
pub const slowest_tide = 600
pub type SwellPeriod = Int where quickest_swell <= it <= slowest_swell
pub type TidePeriod = Int where quickest_tide <= it <= slowest_tide

// How long after the sea a letter's bays get each swell, in tenths of a second.
pub const most_lateness = 80
pub type Lateness = Int where 0 <= it <= most_lateness

// The settings that every letter begins with.
pub const first_lateness: PerLetter<Lateness> = for_each_letter(_ => 20)
pub const first_ticks = for_each_letter(_ => true)

// `ticks` says which letters let the swell into their bays.
pub data Swell { height: SwellHeight, period: SwellPeriod, ticks: PerLetter<Bool> = first_ticks }
pub data Tide { low: TideHeight, high: TideHeight, period: TidePeriod } where low <= high

pub data Sea { swells: List<Swell>, tide: Tide, lateness: PerLetter<Lateness> = first_lateness }
  where 2 <= swells.size <= most_swells

// The swells as one water feels them. To a bay, one that its letter hasn't ticked is flat.
fn Sea.swells_for(self, source: Source) -> List<Swell> {
  @swells.map(swell => {
    is_felt = if source is :bay(letter) { swell.ticks.of(letter) } else { true }
    Swell { height: if is_felt { swell.height } else { 0 }, period: swell.period }
  })
}

fn Sea.seconds_late(self, source: Source) -> F64 {
  if source is :bay(letter) { F64(@lateness.of(letter)) / 10.0 } else { 0.0 }
}

// The lowest and highest that one water goes, when its swells and the tide all agree.
pub fn Sea.reach(self, source: Source) -> (Level, Level) {
  swing = @swells_for(source).sum(swell => swell.height * centimeter / 2)
  (max(@tide.low * centimeter - swing, 0), min(@tide.high * centimeter + swing, highest_level))
}

// The sea in motion. Each rhythm counts its own turns, so that changing a period doesn't make the
// water jump. The tide is low at the start of its turn. Each letter's water moves even while it has
// no bay, so a stretch that's given to it takes up a move that's already under way.
pub type Waves {
  // These go by each swell's slot in the sea's lineup, and not by its place among the sea's swells.
  swell_turns: [F64; most_swells] = [0.0; most_swells],
  tide_turn: F64 = 0.25,
  pub readonly tide: Level,
  pub readonly levels: Waters<Level>,
}

// Begins at half tide, and rising.
pub fn Waves.new(sea: Sea) -> Waves {
  middle: Level = (sea.tide.low + sea.tide.high) * centimeter / 2
  calm = Waves { tide: middle, levels: for_each_water(_ => middle) }

  // No swell has turned yet, so any lineup will do.
  Waves { ..calm, levels: for_each_water(source => calm.level_in(sea, Lineup(), source, 0.0)) }
}

pub fn Waves.standing_still(self) -> Waters<Surge> {
  for_each_water(source => Surge {
    from: @levels.of(source),
    to: @levels.of(source),
    milliseconds: 1,
  })
}

pub fn Waves.is_tide_rising(self) -> Bool { @tide_turn < 0.5 }

// This is 10 m a second, which no swells reach. It only softens a sudden change of settings.
const fastest_rise = centimeter

// While the tide is `held` it waits at that height.
pub fn Waves.advance(
  edit self,
  sea: Sea,
  lineup: Lineup,
  held: TideHeight?,
  milliseconds: Int,
) -> Waters<Surge> {
  require milliseconds > 0
  claim every source: Source {
    result.of(source).from == (old @levels).of(source)
      and result.of(source).to == @levels.of(source)
  }

  // A hold that's taken back has cost the tide nothing of its place.
  claim if held is not none { identical(@tide_turn, old @tide_turn) }

  seconds = F64(milliseconds) / 1000.0
  @swell_turns = turned(@swell_turns, lineup, sea.swells_for(:sea), seconds)
  if held is some(height) {
    @tide = ease(@tide, height * centimeter, seconds)
  } else {
    @tide_turn = (@tide_turn + seconds / F64(sea.tide.period)) % 1.0
    @tide = ease(@tide, sea.tide.level_at(@tide_turn), seconds)
  }

  surges = for_each_water(source => @surge_in(sea, lineup, source, milliseconds))
  @levels = for_each_water(source => surges.of(source).to)
  surges
}

fn Waves.surge_in(self, sea: Sea, lineup: Lineup, source: Source, milliseconds: Int) -> Surge {
  require milliseconds > 0

  from = @levels.of(source)
  farthest = fastest_rise * milliseconds
  to = Int(@level_in(sea, lineup, source, 0.0)).clamp(from - farthest, from + farthest)
  Surge { from, to, milliseconds }
}

// Puts these waters where their settings would have them, without moving through what's between.
pub fn Waves.skip_ahead(edit self, sea: Sea, lineup: Lineup, sources: [Source]) {
  claim every source: Source {
    sources.has(source) or @levels.of(source) == (old @levels).of(source)
  }

  @levels = for_each_water(source => if sources.has(source) {
    @level_in(sea, lineup, source, 0.0)
  } else {
    @levels.of(source)
  })
}

// The latest moves, less any that a water has since skipped away from. That one stands still at its
// new level, so that its jump makes no sound, and the others go on sounding.
pub fn Waves.without_jumps(self, latest: Waters<Surge>) -> Waters<Surge> {
  still = @standing_still()
  for_each_water(source => if latest.of(source).to == @levels.of(source) {
    latest.of(source)
  } else {
    still.of(source)
  })
}

// Makes the tide go on from this height, in the direction that it had.
pub fn Waves.go_on_from(edit self, height: TideHeight, tide: Tide) {
  @tide_turn = tide.turn_at(height, @is_tide_rising())
}

// Where its swells will put one water in so many seconds, if the tide stays as it is.
pub fn Waves.level_in(self, sea: Sea, lineup: Lineup, source: Source, seconds: F64) -> Level {
  lift =
    total_lift(@swell_turns, lineup, sea.swells_for(source), seconds - sea.seconds_late(source))
  (F64(@tide) + lift).to_int_clamped(0, highest_level)
}

// How far one swell will lift the water in so many seconds.
pub fn Waves.lift_in(self, lineup: Lineup, index: Size, swell: Swell, seconds: F64) -> F64 {
  swell.lift_in(@swell_turns[lineup.slot_of(index)], seconds)
}

fn turned(
  take turns: [F64; most_swells],
  lineup: Lineup,
  swells: [Swell],
  seconds: F64,
) -> [F64; most_swells] {
  for i, swell in swells { turns[lineup.slot_of(i)] += swell.turns_in(seconds) }
  turns
}

fn total_lift(turns: [F64; most_swells], lineup: Lineup, swells: [Swell], seconds: F64) -> F64 {
  var lift = 0.0
  for i, swell in swells { lift += swell.lift_in(turns[lineup.slot_of(i)], seconds) }
  lift
}

fn Swell.lift_in(self, turn: F64, seconds: F64) -> F64 {
  F64(@height * centimeter) / 2.0 * (tau * (turn + @turns_in(seconds))).sin()
}

fn Swell.turns_in(self, seconds: F64) -> F64 { seconds * 10.0 / F64(@period) }

fn Tide.level_at(self, turn: F64) -> Level {
  share = (1.0 - (tau * turn).cos()) / 2.0
  (F64(@low * centimeter) + F64((@high - @low) * centimeter) * share).to_int_clamped(
    0,
    highest_level,
  )
}

fn Tide.turn_at(self, height: TideHeight, is_rising: Bool) -> F64 {
  share = (F64(height - @low) / F64(max(@high - @low, 1))).clamp(0.0, 1.0)

  // It stops just short of high water, so that holding the tide there doesn't turn it.
  turn = min((1.0 - 2.0 * share).acos() / tau, 0.4999)
  if is_rising { turn } else { 1.0 - turn }
}

// The gap is rounded toward zero, so the water does arrive, and its pockets do fall silent.
fn ease(from: Level, to: Level, seconds: F64) -> Level {
  gap = (F64(from - to) * (-8.0 * seconds).exp()).trunc()
  (F64(to) + gap).to_int_clamped(0, highest_level)
}

// When a swell is removed, each of the others keeps its own rise and fall, past and to come.
pub proof fn removal_disturbs_no_other(
  waves: Waves,
  lineup: Lineup,
  removed: Size,
  kept: Size,
  swell: Swell,
  seconds: F64,
) {
  require removed < most_swells and kept < most_swells and kept != removed

  spec after = lineup.without(removed)
  spec place = if kept < removed { kept } else { kept - 1 }
  claim identical(
    waves.lift_in(after, place, swell, seconds),
    waves.lift_in(lineup, kept, swell, seconds),
  )
}

// The two seas are the same, but for this letter's ticks and lateness.
spec fn differ_only_in(letter: Letter, one: Sea, other: Sea) -> Bool {
  one.tide == other.tide
    and one.swells.size == other.swells.size
    and (every i, swell in one.swells {
      swell.height == other.swells[i].height and swell.period == other.swells[i].period
    })
    and every kept: Letter {
      kept == letter
        or (one.lateness.of(kept) == other.lateness.of(kept) and every i, swell in one.swells {
          swell.ticks.of(kept) == other.swells[i].ticks.of(kept)
        })
    }
}

// The two are at the same moment, and every water but this letter's is at the same level in both.
spec fn agree_outside(letter: Letter, one: Waves, other: Waves) -> Bool {
  identical(Waves { ..one, levels: other.levels }, other) and every source: Source {
    source == :bay(letter) or one.levels.of(source) == other.levels.of(source)
  }
}

fn Waves.after(self, sea: Sea, lineup: Lineup, held: TideHeight?, milliseconds: Int) -> Waves {
  require milliseconds > 0

  var moved = self
  _ = moved.advance(sea, lineup, held, milliseconds)
  moved
}

// A letter's settings change its own water and no other, on this move and so on every later one.
pub proof fn settings_move_only_their_own(
  letter: Letter,
  one: (Sea, Waves),
  other: (Sea, Waves),
  lineup: Lineup,
  held: TideHeight?,
  milliseconds: Int,
) {
  require milliseconds > 0
  require one.1.after(one.0, lineup, held, milliseconds) returns _
    and other.1.after(other.0, lineup, held, milliseconds) returns _
  require differ_only_in(letter, one.0, other.0) and agree_outside(letter, one.1, other.1)
  claim agree_outside(
    letter,
    one.1.after(one.0, lineup, held, milliseconds),
    other.1.after(other.0, lineup, held, milliseconds),
  )

  prove every source: Source {
    source == :bay(letter) or identical(one.0.swells_for(source), other.0.swells_for(source))
  }

  prove identical(one.0.swells_for(:sea), other.0.swells_for(:sea))
}
