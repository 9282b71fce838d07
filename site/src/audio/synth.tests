import math { tau }
import random
import ../rules/pitch { Note, hertz }
import ../rules/vents { Mouth }
import ./pipe { no_noise, pitch_after, tone }

pub const rate = 24_000

pub fn cue(sounding: [Tone], volume: F64 = 1.0) -> Cue {
  Cue(sounding, Surge { from: 0, to: 0, milliseconds: 16 }, volume)
}

// It has no rush of air, which is random, and its first echo takes over two seconds.
pub fn dry_synth() -> Synth {
  Synth { ..Synth(F64(rate)), echo: Echo(32.0 * F64(rate)), noise: no_noise }
}

// Returns the last quarter of a second.
fn play(edit player: Synth, next: Cue?, seconds: Int = 1) -> List<F32> {
  var block = List.filled(rate / 2, F32(0.0))
  for _ in 0..seconds * 4 {
    if next is some(given) { player.follow(given) }
    player.fill(edit block)
  }

  block
}

fn peak(block: [F32]) -> F64 {
  var most = 0.0
  for sample in block { most = max(most, F64(sample).abs()) }
  most
}

// How much of this note is in one channel.
pub fn amount_of(note: Note, block: [F32], channel: Int = 0) -> F64 {
  var real = 0.0, imaginary = 0.0
  for frame in 0..block.size / 2 {
    angle = tau * hertz(note) * F64(frame) / F64(rate)
    real += F64(block[2 * frame + channel]) * angle.cos()
    imaginary += F64(block[2 * frame + channel]) * angle.sin()
  }

  real.hypot(imaginary) * 4.0 / F64(block.size)
}

test "a hoot is at its note's pitch, even after sliding from another" {
  note: Note = each(36, 57, 69, 88, 100)
  var player = Synth(F64(rate))
  _ = play(edit player, cue([tone(60)]))
  block = play(edit player, cue([tone(note)]))
  wanted = amount_of(note, block)
  expect wanted > 0.03
  for other in 36..=100 { expect other == note or amount_of(other, block) < wanted }
}

test "a breath can be heard, and is much softer than a hoot" {
  var breather = Synth(F64(rate)), hooter = Synth(F64(rate))
  breath = play(edit breather, cue([tone(57, manner: :breathing)]))
  expect peak(breath) > 0.02
  expect amount_of(57, breath) * 3.0 < amount_of(57, play(edit hooter, cue([tone(57)])))
}

test "a vent near the sea is heard on the left" {
  var player = Synth(F64(rate))
  block = play(edit player, cue([tone(60, column: 12)]))
  expect amount_of(60, block) > 1.5 * amount_of(60, block, channel: 1)
}

test "still water is perfectly silent, and so is no volume" {
  var player = Synth(F64(rate))
  expect peak(play(edit player, each(cue([]), cue([tone(60)], volume: 0.0)))) == 0.0
}

test "a note dies away when it's dropped, or when the cues stop coming" {
  var player = Synth(F64(rate))
  _ = play(edit player, cue([tone(48)]))
  expect peak(play(edit player, each(some(cue([])), none), seconds: 4)) < 0.001
}

test "of a crowd of vents the strongest play, and they don't clip" {
  crowd = cue(List.filled_by(50, i => tone(36 + i, column: i, flow: i * 1_000_000)))
  expect crowd.tones.map(it => it.note).min() == 70 and crowd.tones.size == 16
  var player = Synth(F64(rate))
  expect 0.1 < peak(play(edit player, crowd)) < 0.9
}

// The notes that stand out in a block. A hoot's overtones and its rush of air are much weaker.
fn notes_in(block: [F32]) -> List<Int> {
  List.filled_by(65, i => Int(36 + i)).filter(note => amount_of(note, block) > 0.04)
}

test "two voices are both heard, even if their mouths share a cell" {
  first = Tone { ..tone(60), mouth: Mouth { inside: 99, outside: 100 } }
  beside = each(Mouth { inside: 101, outside: 100 }, Mouth { inside: 99, outside: 98 })
  second = Tone { ..tone(64), mouth: beside }
  var player = Synth(F64(rate))
  expect notes_in(play(edit player, cue([first, second]))) == [60, 64]
  expect notes_in(play(edit player, cue([second]))) == [64]
}

test "each cue's tones get a pipe apiece, however many older ones are dying away" (seed: u32) {
  var generator = random.new(seed), player = Synth(F64(rate))
  for _ in 0..8 {
    // The mouths come in pairs, on the two sides of one cell.
    var crowd = List.filled_by(40, i => Tone {
      ..tone(36 + generator.below(65), flow: 1 + generator.below(9_000_000)),
      mouth: Mouth { inside: i / 2 + i % 2 * 128, outside: i / 2 + 64 },
    })

    generator.shuffle(edit crowd)
    crowd.truncate(generator.below(17))
    player.follow(cue(crowd))
    blown = player.pipes.filter(playing => playing.is_blown()).map(playing => playing.mouth)
    expect blown.size == crowd.size and crowd.all(it => blown.has(it.mouth))
    expect player.pipes.size <= 24

    var block = List.filled(64, F32(0.0))
    player.fill(edit block)
  }
}

test "turning the volume up makes it louder" {
  peaks = [0.1, 0.5, 0.9, 1.0].map(volume => {
    var player = Synth(F64(rate))
    peak(play(edit player, cue([tone(60)], volume: volume)))
  })

  expect 0.0 < peaks[0] < peaks[1] < peaks[2] < peaks[3]
}

test "moving water with no voice makes a quiet surf, and no note" {
  (from, to) = each((0, meter), (meter, 0))
  var player = Synth(F64(rate))
  block = play(edit player, Cue([], Surge { from, to, milliseconds: 1000 }, 1.0))
  expect 0.01 < peak(block) < 0.1 and notes_in(block) == []
}

test "a note carries on while a busy page sends no cue for half a second" {
  var player = Synth(F64(rate))
  var block = play(edit player, cue([tone(60)]), seconds: 2)
  before = amount_of(60, block)
  player.fill(edit block)
  expect amount_of(60, block) > 0.9 * before
}

test "a voice that joins another keeps its slide and its pitch, and leaves the other's alone" {
  (from, to) = each((57, 60), (62, 60), (37, 36), (88, 36), (36, 88), (100, 48), (48, 100))
  var player = Synth(F64(rate)), block = List.filled(4800 + 814 * each(0..16), F32(0.0))
  player.follow(cue([tone(to, column: 26), tone(from, column: 30)]))
  player.fill(edit block)
  player.follow(cue([tone(to, column: 26), tone(to, column: 30), tone(to, column: 34)]))

  // The pipes are the holder's, the slider's and the new voice's.
  for (index, seconds) in [(0, 0.03), (0, 0.1), (1, 0.1), (2, 0.04), (2, 0.1)] {
    var playing = copy player.pipes[index]
    expect (pitch_after(edit playing, seconds, F64(rate)) - F64(to)).abs() < 0.1
  }

  if (from - to).abs() > 1 {
    early = pitch_after(edit player.pipes[1], 0.008, F64(rate))
    expect F64(min(from, to)) + 0.1 < early < F64(max(from, to)) - 0.1
  }
}
