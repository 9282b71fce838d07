// The sound of one vent: a hollow tone, and a rush of air at the same pitch.
import math { pi, tau }
import ../rules/grid { column_of, columns }
import ../rules/pitch { Note, hertz, highest_natural_note }
import ../rules/tones { Tone }
import ../rules/vents { Mouth }

// White noise by xorshift. The library's generator has 64 bits, which are slow in a browser.
pub type Noise { state: u32 }

pub fn Noise.new() -> Noise { Noise { state: 0x9e37_79b9 } }

pub fn Noise.next(edit self) -> F64 {
  @state ^= @state <<% 13
  @state ^= @state >> 17
  @state ^= @state <<% 5
  F64(@state) / 2147483648.0 - 1.0
}

// A setting that slides to its target, since a jump would click.
pub data Glide { value: F64 = 0.0, target: F64 = 0.0 }

pub fn Glide.step(edit self, share: F64) -> F64 {
  @value += (@target - @value) * share
  @value
}

pub type Pipe {
  pub readonly mouth: Mouth,
  pub readonly left: F64,
  pub readonly right: F64,
  frequency: Glide,
  hoot: Glide = Glide {},
  breath: Glide = Glide {},
  // How much of the breath counts toward turning the whole sound down.
  counted_breath: Glide = Glide {},
  turn: F64 = 0.0,
  // The part of a turn that the wave has yet to make up, to be in step with others on its note.
  lag: F64 = 0.0,
  low_pass: F64 = 0.0,
  band_pass: F64 = 0.0,
}

// It's this tone's own pipe, and is at its note or on the way there.
pub spec fn Pipe.is_tuned_to(self, tone: Tone) -> Bool {
  @mouth == tone.mouth and identical(@frequency.target, hertz(tone.note))
}

// A vent is heard from the side that it's seen on.
pub fn Pipe.new(tone: Tone) -> Pipe {
  claim result.is_tuned_to(tone)

  angle = pi / 2.0 * (0.05 + 0.8 * F64(column_of(tone.mouth.outside)) / F64(columns))
  frequency = Glide { value: hertz(tone.note) }
  var made = Pipe { mouth: tone.mouth, left: angle.cos(), right: angle.sin(), frequency }
  made.blow(tone)
  made
}

pub fn Pipe.blow(edit self, tone: Tone) {
  proved require tone.mouth == @mouth
  claim @is_tuned_to(tone)

  // High notes are played softer, because the ear finds them louder.
  loudness = tone.strength() * (130.0 / hertz(tone.note)).pow(0.3)
  @frequency.target = hertz(tone.note)
  (@hoot.target, @breath.target) = match tone.manner {
    :hooting => (loudness, 0.3 * loudness)
    :breathing => (0.06 * loudness, 0.55 * loudness)
  }

  @counted_breath.target = @breath.target
}

pub fn Pipe.release(edit self) {
  (@hoot.target, @breath.target, @counted_breath.target) = (0.0, 0.0, 0.0)
}

pub fn Pipe.leads(self, other: Pipe) -> Bool {
  @frequency.target == other.frequency.target and @hoot.target > other.hoot.target
}

// For a pipe that another leads. Its breath might otherwise turn their note down by more than its
// hoot adds to it.
pub fn Pipe.discount_breath(edit self) { @counted_breath.target = 0.0 }

pub fn Pipe.is_blown(self) -> Bool { @breath.target > 0.0 }
pub fn Pipe.is_on(self, note: Note) -> Bool { @frequency.target == hertz(note) }
pub fn Pipe.loudness(self) -> F64 { @hoot.value + @breath.value }
pub fn Pipe.counted_loudness(self) -> F64 { @hoot.value + @counted_breath.value }

// A slide closes its gap in hertz, and a deep note is out of tune by very few of those. This is
// quick enough to get from a pocket's highest note to its lowest in a tenth of a second.
const slide_rate = 90.0

// In turns a second. Making up a lag bends the pitch, so this is about the gentlest rate that gets
// through half a turn before a slide has to be over.
const catch_up_rate = 6.25

// Where the wave would be now if it had already finished its slide and made up its lag. Two pipes
// on one note end up in step if they agree on this. `seconds` is the length of one sample.
pub fn Pipe.settled_turn(self, seconds: F64) -> F64 {
  @turn + @lag + (@frequency.value - @frequency.target) * (1.0 / slide_rate - seconds)
}

// Heads for another pipe's settled turn by the shorter way round. Only a silent pipe can jump there
// without a click.
pub fn Pipe.fall_in_with(edit self, settled_turn: F64, seconds: F64) {
  gap = @lag + settled_turn - @settled_turn(seconds)
  @lag = gap - gap.round()
  if @loudness() == 0.0 { (@turn, @lag) = (@turn + @lag, 0.0) }
}

const breath_rate = 10.0

pub fn Pipe.next(edit self, hiss: F64, seconds: F64) -> F64 {
  frequency = @frequency.step(slide_rate * seconds)
  made_up = @lag.clamp(-catch_up_rate * seconds, catch_up_rate * seconds)
  @lag -= made_up
  @turn = (@turn + frequency * seconds + made_up) % 1.0

  // Deep chambers are slower to speak.
  hoot = @hoot.step((4.0 + frequency / 50.0) * seconds)
  rush = @resonate(hiss, filter_step(frequency, seconds))
  breath = @breath.step(breath_rate * seconds)
  _ = @counted_breath.step(breath_rate * seconds)
  hoot * hollow_wave(@turn, hoot) * (1.0 + 0.25 * rush) + breath * (rush + 0.02 * hiss)
}

const highest_natural_frequency = hertz(highest_natural_note)

// The exact step is 2 sin(angle / 2). Small speaker's top octave needs something near that, or its
// rush of air would be sharp, and run away at a low sample rate. Lower notes keep the bare angle,
// since the better formula would shift their breaths, and with Small speaker off a coast has to
// sound as it did without the switch.
fn filter_step(frequency: F64, seconds: F64) -> F64 {
  angle = tau * (frequency * seconds)
  if frequency <= highest_natural_frequency { angle } else { angle * (1.0 - angle * angle / 24.0) }
}

// A state-variable filter, scaled so that its noise is as strong at any pitch.
fn Pipe.resonate(edit self, input: F64, step: F64) -> F64 {
  @low_pass += step * @band_pass
  @band_pass += step * (input - @low_pass - 0.07 * @band_pass)
  0.22 * @band_pass / step.sqrt()
}

// Harder blowing brings out the overtones, which also lets a small speaker suggest a deep note.
fn hollow_wave(turn: F64, force: F64) -> F64 {
  angle = tau * turn
  angle.sin() + force * (0.22 * (2.0 * angle).sin() + 0.3 * (3.0 * angle).sin())
}
