// The tide chart, which has a column for each voice and the same heights as the cliff beside it.
import ../picture/voices
import ../rules/bays { Source }
import ../rules/chart { bars_of }
import ../rules/grid { rows }
import ../rules/pitch { name_of }
import ../rules/sea { TideHeight, centimeter, highest_tide, lowest_tide }
import ../rules/vents { Mouth }
import ../rules/water { band_count, cell_height, highest_level, meter }
import ../state/controls
import ../state/playback
import ../state/workshop
import ./letter_badge { LetterBadge }
import ./units { meters }

const full_height = rows * cell_height

fn percent(height: Int) -> F64 { (F64(height) * 10_000.0 / F64(full_height)).round() / 100.0 }

fn height_at(event: PointerEvent) -> TideHeight {
  decimeters = (1.0 - event.y / event.height) * F64(full_height / centimeter / 10)
  (decimeters.round() * 10.0).to_int_clamped(lowest_tide, highest_tide)
}

pub view TideChart() {
  <section class="chart" aria-label="Tide chart">
    <Plot/>
    <header>
      <h2>"Tide chart"</h2>
      <p id="tide-now">
        if playback.held is some(height) {
          "Tide held at {meters(height * centimeter)}"
        } else if workshop.sea.tide.low == workshop.sea.tide.high {
          "Tide standing at {meters(playback.waves.tide)}"
        } else {
          "Tide {meters(playback.waves.tide)} and {if playback.waves.is_tide_rising() { "rising" } else { "falling" }}"
        }
      </p>
      if playback.held is none {
        <p class="about">"Which voices wake where. Press a height to hold the tide there."</p>
      } else {
        <button class="small" on.click={playback.let_run()}>"Let the tide run"</button>
      }
    </header>
  </section>
}

// tide_chart.css only lets a finger scroll from the chart in such a window.
const narrow_window = "(width < 60rem)"

view Plot() {
  // This is put back if a drag is interrupted.
  var held_before: TideHeight? = none
  live tide = playback.held else playback.waves.tide / centimeter
  live has_bays = not workshop.bay_letters.is_empty()

  fn nudge(centimeters: Int) {
    playback.hold(((@tide + 5) / 10 * 10 + centimeters).clamp(lowest_tide, highest_tide))
  }

  fn press(event: PointerEvent) {
    if controls.press(:chart, event, can_scroll: Window.matches_media(narrow_window)) {
      @held_before = playback.held
      follow(event)
    }
  }

  fn follow(event: PointerEvent) {
    if controls.move(:chart, event) { playback.hold(height_at(event)) }
  }

  <div
    id="plot"
    role="slider"
    tabindex="0"
    aria-label="Tide height"
    aria-orientation="vertical"
    aria-valuemin={lowest_tide}
    aria-valuemax={highest_tide}
    aria-valuenow={@tide / 10 * 10}
    aria-valuetext={meters(@tide * centimeter)}
    on.pointerdown={press(event)}
    on.pointermove={follow(event)}
    on.pointerup={
      if controls.lift(:chart, event) is :undecided(_) { playback.hold(height_at(event)) }
    }
    on.pointercancel={
      if controls.lose(:chart, event) is :working(_) { playback.hold(@held_before) }
    }
    on.keydown.up.prevent={nudge(20)}
    on.keydown.down.prevent={nudge(-20)}
  >
    <Scale/>
    <div
      id="waterline"
      class.faint={@has_bays}
      style.bottom="{percent(playback.levels.sea)}%"
    ></div>
    <div class="ranks">
      for voice, mouth in workshop.instrument.voices key voice {
        <Rank voice={voice} mouth={mouth} marks_level={@has_bays}/>
      }
      if workshop.instrument.voices.is_empty() { <p class="nobody">"No voices yet"</p> }
    </div>
  </div>
}

// The heights, the number of pockets at each, and how far the tide and the swells go.
view Scale() {
  live low = workshop.sea.tide.low * centimeter
  live high = workshop.sea.tide.high * centimeter
  live trough = workshop.sea.reach(:sea).0
  live crest = workshop.sea.reach(:sea).1

  <div
    id="swell-reach"
    style.bottom="{percent(@trough)}%"
    style.height="{percent(@crest - @trough)}%"
  ></div>
  <div
    id="tide-reach"
    style.bottom="{percent(@low)}%"
    style.height="{percent(@high - @low)}%"
  ></div>
  for height in 2..=12 by 2 {
    <span class="mark" style.bottom="{percent(height * meter)}%">"{height} m"</span>
  }
  <span class="tally-title">"pockets"</span>
  for band in 0..band_count {
    <span
      class="tally"
      class.now={band == playback.bands.sea}
      style.bottom="{percent(band * cell_height)}%"
    >
      "{workshop.instrument.pockets(band).size}"
    </span>
  }
}

// Where there are bays, the sea's line won't do for every column, so each marks its own water.
view Rank(voice: Size, mouth: Mouth, marks_level: Bool) {
  live bars = bars_of(workshop.instrument, mouth, playback.voicing)
  live note_now = playback.note_of(mouth)
  live source = workshop.instrument.source_of(mouth)
  live band = playback.bands.of(@source)

  <div class="rank" style.--hue={voices.hue(voice)}>
    <b>
      if @source is :bay(letter) { <LetterBadge letter={letter}/> }
      {voices.number(voice)}
    </b>
    if marks_level { <WaterMark source={@source}/> }
    for bar in @bars key bar.lowest {
      is_now = bar.lowest <= @band <= bar.highest

      // The note can change within a band, so the lit bar has the one for its water's height.
      note = if is_now { @note_now else bar.note } else { bar.note }
      <div
        class="bar"
        class.now={is_now}
        style.bottom="{percent(bar.lowest * cell_height)}%"
        style.height="{percent((bar.highest + 1 - bar.lowest) * cell_height)}%"
      >
        <span>{name_of(note)}</span>
      </div>
    }
  </div>
}

view WaterMark(source: Source) {
  <div class="level" style.translate="0 {-percent(playback.levels.of(source))}%"></div>
}
