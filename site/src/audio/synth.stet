// Makes the page's sound, a sample at a time.
import ../rules/tones { Surge, Tone }
import ../rules/water { meter }
import ./echo { Echo }
import ./pipe { Glide, Noise, Pipe }

// A cliff can have hundreds of vents, and the audio thread only has time for the strongest.
const most_tones = 16
const most_pipes = 24

// If the page stops sending cues, its water has stopped too, so the notes mustn't hang on.
const cue_seconds = 0.5

// What to play now. `surf` and `volume` are from 0 to 1.
pub data Cue { tones: List<Tone>, surf: F64, volume: F64 }

pub fn Cue.new(sounding: [Tone], surge: Surge, volume: F64) -> Cue {
  // It makes up no tone, and only leaves one out for 16 that are at least as strong.
  claim result.tones.size == min(sounding.size, 16)
  claim every tone in result.tones { sounding.has(tone) }
  claim every tone in sounding {
    result.tones.has(tone)
      or (result.tones.size == 16 and result.tones.all(kept => kept.flow >= tone.flow))
  }

  var strongest = sounding.sorted_by(tone => -tone.flow)
  strongest.truncate(most_tones)
  speed = F64(surge.to - surge.from) / F64(meter) * 1000.0 / F64(surge.milliseconds)

  // The backwash is quieter than the surge.
  wash = max(speed, -0.4 * speed)
  Cue { tones: strongest, surf: wash / (1.0 + wash), volume }
}

pub type Synth {
  sample_seconds: F64,
  echo: Echo,
  pipes: List<Pipe> = [],
  noise: Noise = Noise(),
  surf: Glide = Glide {},
  surf_left: F64 = 0.0,
  surf_right: F64 = 0.0,
  volume: Glide = Glide {},
  cue_age: F64 = 0.0,
}
  // No voice is ever played twice over.
  claim @pipes.all_distinct(playing => playing.mouth)

pub fn Synth.new(rate: F64) -> Synth { Synth { sample_seconds: 1.0 / rate, echo: Echo(rate) } }

pub fn Synth.follow(edit self, cue: Cue) {
  // A pipe is only blown for a tone of this cue that has the same mouth, and at that tone's note.
  claim every playing in @pipes {
    if playing.is_blown() {
      any tone in cue.tones { playing.is_tuned_to(tone) }
    }
  }

  @release()
  for tone in cue.tones {
    // Waves that are out of step cancel, so a pipe falls in with any that were on its note first.
    shared_turn =
      @pipes.first_where(playing => playing.is_on(tone.note))?.settled_turn(@sample_seconds)
    at = @pipes.find_where(playing => playing.mouth == tone.mouth) else @pipes.size
    if at < @pipes.size { @pipes[at].blow(tone) } else { @pipes.push(Pipe(tone)) }
    if shared_turn is some(turn) { @pipes[at].fall_in_with(turn, @sample_seconds) }
  }

  for at in 0..@pipes.size {
    invariant every playing in @pipes {
      if playing.is_blown() {
        any tone in cue.tones { playing.is_tuned_to(tone) }
      }
    }

    if @pipes.any(other => other.leads(@pipes[at])) { @pipes[at].discount_breath() }
  }

  @pipes.retain(playing => playing.is_blown() or playing.loudness() > 0.0001)
  @pipes.sort_by(playing => not playing.is_blown())
  @pipes.truncate(most_pipes)
  @surf.target = cue.surf
  @volume.target = cue.volume * cue.volume
  @cue_age = 0.0
}

fn Synth.release(edit self) {
  for edit playing in @pipes { playing.release() }
  @surf.target = 0.0
}

// Fills a block with left and right samples in turn.
pub fn Synth.fill(edit self, edit block: [F32]) {
  if @cue_age > cue_seconds { @release() }
  for frame in 0..block.size / 2 {
    (left, right) = @next()
    volume = @volume.step(30.0 * @sample_seconds)
    block[2 * frame] = F32(left.tanh() * volume)
    block[2 * frame + 1] = F32(right.tanh() * volume)
    @cue_age += @sample_seconds
  }
}

fn Synth.next(edit self) -> (F64, F64) {
  var left = 0.0, right = 0.0, total = 0.0
  for edit playing in @pipes {
    sample = playing.next(@noise.next(), @sample_seconds)
    left += sample * playing.left
    right += sample * playing.right
    total += playing.counted_loudness()
  }

  // A large chord is turned down, so that it doesn't distort.
  gain = 0.42 / (1.0 + total).sqrt()
  (echo_left, echo_right) = @echo.next((left + right) * 0.09)
  @stir_surf()
  ((left + echo_left) * gain + @surf_left, (right + echo_right) * gain + @surf_right)
}

// Surf is noise that gets louder and brighter as the water moves faster.
fn Synth.stir_surf(edit self) {
  surf = @surf.step(3.0 * @sample_seconds)
  brightness = (1200.0 + 6000.0 * surf) * @sample_seconds
  @surf_left += (0.2 * surf * @noise.next() - @surf_left) * brightness
  @surf_right += (0.2 * surf * @noise.next() - @surf_right) * brightness
}
