// The moving water, and what it's sounding now.
import ../rules/sea { TideHeight, Waves }
import ../rules/tones { Surge, Tone, tones_of }
import ../rules/vents { Mouth }
import ../rules/water { band_of }
import ./workshop

pub var waves = Waves(workshop.sea)
pub var surge = Surge { from: 0, to: 0, milliseconds: 1 }
pub var held: TideHeight? = none

pub live level = @waves.levels.sea
pub live band = band_of(@level)
pub live sealed = workshop.instrument.pockets(@band).list()
pub live sounding = tones_of(@sealed, @surge, workshop.tuning)

// What's sounding is right for the water that's on the screen, even as it crosses into a new band.
tested claim @sealed.all(pocket => pocket.band == band_of(@waves.levels.sea))
tested claim @sounding.is_empty() or @surge.to == @waves.levels.sea

pub fn tone_at(mouth: Mouth) -> Tone? { @sounding.first_where(tone => tone.mouth == mouth) }

// None takes the hold back, and the tide returns to where it was.
pub fn hold(height: TideHeight?) { @held = height }

// The tide goes on from where it's being held.
pub fn let_run() {
  if @held.take() is some(height) { @waves.go_on_from(height, workshop.sea.tide) }
}

fn advance(milliseconds: Int) {
  if milliseconds > 0 { @surge = @waves.advance(workshop.sea, @held, milliseconds).sea }
}

// When the last frame came, and by how many milliseconds the water has been moved since.
var last_drawn = Clock.monotonic()
var caught_up = 0

// Brings the water up to date if the frames seem to have stopped.
pub fn catch_up() {
  waited = (Clock.monotonic() - @last_drawn).ms()
  if waited < 200 { return }
  advance(waited - @caught_up)
  @caught_up = waited
}

// Each coast opens at its own half tide.
task start_afresh {
  restart on workshop.listing

  @waves = Waves(workshop.sea)
  @surge = Surge { from: @level, to: @level, milliseconds: 1 }
  @held = none
}

task move_water {
  var last_frame = await Window.next_frame()
  loop {
    now = await Window.next_frame()

    // A long gap means that nobody was watching or listening, and counts as a short one.
    advance((now.round() - last_frame.round() - F64(@caught_up)).to_int_clamped(0, 250))
    last_frame = now
    @last_drawn = Clock.monotonic()
    @caught_up = 0
  }
}
