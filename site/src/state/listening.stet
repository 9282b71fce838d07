// Runs the synthesizer on the browser's audio thread while the listener wants it.
import browser
import sound
import widgets/toasts
import ../audio/synth { Cue, Synth }
import ./playback

pub var is_on = false
pub var volume = 90

live cue = Cue(playback.sounding, playback.surges.sea, F64(@volume) / 100.0)

pub fn set_volume(percent: Int) { @volume = percent }

// A browser only allows sound after a press, so this is made at the first one.
var audio: AudioContext? = none

pub fn toggle() {
  if not window.supports("AudioContext") { return give_up() }
  if @audio is none { @audio = AudioContext() }
  @is_on = not @is_on
}

task play {
  run while @audio is not none

  context = @audio else return
  rate = F64(context.sample_rate)
  var (node, player) =
    await sound.keep(context, () => Synth(rate), Synth.fill, channels: 2) else return give_up()
  node.connect(context.destination)
  loop {
    await until @is_on
    await context.resume() catch _ { return give_up() }
    while @is_on {
      next = @cue
      await player.run((edit it) => it.follow(next))
      await sleep(20ms)
    }

    // Fading out avoids a click, and suspending lets the audio thread rest.
    await player.run((edit it) => it.follow(Cue { tones: [], surf: 0.0, volume: 0.0 }))
    await sleep(300ms)
    await player.run((edit it) => it = Synth(rate))  // No old echo is left for next time.
    await context.suspend() catch _ { return give_up() }
  }
}

// A page gets no frames in a hidden tab, or in an iframe that's scrolled out of sight. The sea has
// to go on moving for a listener, or its last chord would hang on.
task play_while_not_drawn {
  run while @is_on

  loop {
    await sleep(40ms)
    playback.catch_up()
  }
}

fn give_up() {
  @is_on = false
  @audio = none
  toasts.show(
    "The sound couldn't start. It needs Web Audio, and a page that's on https or localhost.",
    kind: :error,
  )
}
