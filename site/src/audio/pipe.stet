// The sound of one vent: a hollow tone, and the rush of air that rings at the same pitch.
import math { pi, tau }
import ../rules/grid { column_of, columns }
import ../rules/pitch { hertz }
import ../rules/tones { Tone }
import ../rules/vents { Mouth }

// White noise by xorshift. The library's generator has 64 bits, which are slow in a browser.
pub type Noise { state: u32 }

pub fn Noise.new() -> Noise { Noise { state: 0x9e37_79b9 } }

pub fn Noise.next(edit self) -> F64 {
  @state ^= @state <<% 13
  @state ^= @state >> 17
  @state ^= @state <<% 5
  F64(@state) / 2147483648.0 - 1.0
}

// A setting that slides to its target, since a jump would click.
pub data Glide { value: F64 = 0.0, target: F64 = 0.0 }

pub fn Glide.step(edit self, share: F64) -> F64 {
  @value += (@target - @value) * share
  @value
}

pub type Pipe {
  pub readonly mouth: Mouth,
  pub readonly left: F64,
  pub readonly right: F64,
  frequency: Glide,
  hoot: Glide = Glide {},
  breath: Glide = Glide {},
  turn: F64 = 0.0,
  low_pass: F64 = 0.0,
  band_pass: F64 = 0.0,
}

// It's this tone's own pipe, and is at its note or on the way there.
pub spec fn Pipe.is_tuned_to(self, tone: Tone) -> Bool {
  @mouth == tone.mouth and identical(@frequency.target, hertz(tone.note))
}

// A vent is heard from the side that it's seen on.
pub fn Pipe.new(tone: Tone) -> Pipe {
  claim result.is_tuned_to(tone)

  angle = pi / 2.0 * (0.05 + 0.8 * F64(column_of(tone.mouth.outside)) / F64(columns))
  frequency = Glide { value: hertz(tone.note) }
  var made = Pipe { mouth: tone.mouth, left: angle.cos(), right: angle.sin(), frequency }
  made.blow(tone)
  made
}

pub fn Pipe.blow(edit self, tone: Tone) {
  proved require tone.mouth == @mouth
  claim @is_tuned_to(tone)

  // High notes are played softer, because the ear finds them louder.
  loudness = tone.strength() * (130.0 / hertz(tone.note)).pow(0.3)
  @frequency.target = hertz(tone.note)
  (@hoot.target, @breath.target) = match tone.manner {
    :hooting => (loudness, 0.3 * loudness)
    :breathing => (0.06 * loudness, 0.55 * loudness)
  }
}

pub fn Pipe.release(edit self) { (@hoot.target, @breath.target) = (0.0, 0.0) }

pub fn Pipe.is_blown(self) -> Bool { @breath.target > 0.0 }
pub fn Pipe.loudness(self) -> F64 { @hoot.value + @breath.value }

// A slide closes its gap in hertz, and a deep note is out of tune by very few of those. This is
// quick enough to get from the highest note to the lowest in a tenth of a second.
const slide_rate = 90.0

// `seconds` is the length of one sample.
pub fn Pipe.next(edit self, hiss: F64, seconds: F64) -> F64 {
  frequency = @frequency.step(slide_rate * seconds)
  @turn = (@turn + frequency * seconds) % 1.0

  // Deep chambers are slower to speak.
  hoot = @hoot.step((4.0 + frequency / 50.0) * seconds)
  ring = @resonate(hiss, frequency * seconds)
  hoot * hollow_wave(@turn, hoot) * (1.0 + 0.25 * ring)
    + @breath.step(10.0 * seconds) * (ring + 0.02 * hiss)
}

// A state-variable filter, scaled so that its noise is as strong at any pitch.
fn Pipe.resonate(edit self, input: F64, turns_per_sample: F64) -> F64 {
  step = tau * turns_per_sample
  @low_pass += step * @band_pass
  @band_pass += step * (input - @low_pass - 0.07 * @band_pass)
  0.22 * @band_pass / step.sqrt()
}

// Harder blowing brings out the overtones, which also lets a small speaker suggest a deep note.
fn hollow_wave(turn: F64, force: F64) -> F64 {
  angle = tau * turn
  angle.sin() + force * (0.22 * (2.0 * angle).sin() + 0.3 * (3.0 * angle).sin())
}
