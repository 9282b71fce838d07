// The moving water, and what it's sounding now.
import ../rules/bays { all_sources }
import ../rules/chart { State, state_of }
import ../rules/pitch { Note, Voicing, played_note }
import ../rules/sea { TideHeight, Waves }
import ../rules/tones { Tone, tones_of }
import ../rules/vents { Mouth }
import ../rules/water { Level, band_of, bands_of }
import ./frame_clock
import ./small_speaker
import ./workshop

pub var waves = Waves(workshop.sea)
pub var surges = @waves.standing_still()
pub var held: TideHeight? = none

pub live levels = @waves.levels
pub live bands = bands_of(@levels)
pub live sealed = workshop.instrument.pockets_at(@bands)
pub live voicing = Voicing { tuning: workshop.tuning, is_small_speaker: small_speaker.is_on }
pub live sounding = tones_of(@sealed, @surges, @voicing)

// What's sounding is right for the water that's on the screen, even as it crosses into a new band.
tested claim @sealed.all(pocket => pocket.band == band_of(@waves.levels.of(pocket.source)))
tested claim all_sources.all(source => @surges.of(source).to == @waves.levels.of(source))

// Where a voice's own water stands.
pub fn level_at(mouth: Mouth) -> Level { @levels.of(workshop.instrument.source_of(mouth)) }

pub fn state_at(mouth: Mouth) -> State { state_of(workshop.instrument, mouth, level_at(mouth)) }

// A voice's note with its water where it is, sounding or not. One that's asleep has none.
pub fn note_of(mouth: Mouth) -> Note? {
  :awake(volume, length) = state_at(mouth) else return none
  played_note(volume, length, @voicing)
}

pub fn tone_at(mouth: Mouth) -> Tone? { @sounding.first_where(tone => tone.mouth == mouth) }

// None takes the hold back, and the tide returns to where it was.
pub fn hold(height: TideHeight?) { @held = height }

// The tide goes on from where it's being held.
pub fn let_run() {
  if @held.take() is some(height) { @waves.go_on_from(height, workshop.sea.tide) }
}

fn advance(milliseconds: Int) {
  if milliseconds > 0 {
    @surges = @waves.advance(workshop.sea, workshop.lineup, @held, milliseconds)
  }
}

task move_water {
  loop { advance(await frame_clock.next_frame()) }
}

// Brings the water up to date if the frames seem to have stopped.
pub fn catch_up() { advance(frame_clock.take_overdue()) }

// Each coast opens at its own half tide.
task start_afresh {
  restart on workshop.listing

  @waves = Waves(workshop.sea)
  @surges = @waves.standing_still()
  @held = none
}

var last_shore = workshop.instrument.shore

// Undo and starting over can bring back a bay together with its letter's settings. The bay takes
// the level that those give at once, since a slide to it would be heard.
task level_grown_bays {
  restart on workshop.carved

  shore = workshop.instrument.shore
  @waves.skip_ahead(workshop.sea, workshop.lineup, shore.bays_grown_since(@last_shore))
  @surges = @waves.without_jumps(@surges)
  @last_shore = shore
}
