// What fills the caves: the pockets of air, and the water.
import ../rules/bays { Source }
import ../rules/grid { Cell, cell_count }
import ../rules/pockets { Pocket }
import ../rules/water { Wetness }
import ../state/playback
import ../state/workshop
import ./shapes { Point, height, width, y_of }
import ./voices

pub view Caves() {
  <svg viewBox="0 0 {width} {height}" aria-hidden="true">
    <pattern
      id="trapped"
      width="5"
      height="5"
      patternUnits="userSpaceOnUse"
      patternTransform="rotate(45)"
    >
      <rect width="5" height="5" fill="#252a38"/>
      <rect width="1.2" height="5" fill="#565e75"/>
    </pattern>
    for i, pocket in playback.sealed key i { <SealedAir pocket={pocket}/> }
    <Water/>
  </svg>
}

// A pocket has its voices' colors, and glows as they sound. One with no vent is hatched.
view SealedAir(pocket: Pocket) {
  live shape = shapes.boxes(pocket.cells)
  live singers = pocket.vents.map(vent => workshop.instrument.voice_at(vent.mouth)).sorted()
  live tone = playback.sounding.first_where(tone => tone.mouth == pocket.vents.first()?.mouth)
  live glow = if @tone is some(tone) {
    tone.strength() * if tone.manner == :hooting { 0.7 } else { 0.15 }
  } else {
    0.0
  }

  if @singers.is_empty() {
    <path class="pocket trapped" d={@shape} fill="url(#trapped)"/>
  } else {
    <linearGradient id="air-{pocket.cells[0]}">
      for i, voice in @singers key i {
        <stop
          offset={(F64(i) + 0.5) / F64(@singers.size)}
          stop-color="hsl({voices.hue(voice)} 90% 68%)"
        />
      }
    </linearGradient>
    <path
      class="pocket vented"
      d={@shape}
      fill="url(#air-{pocket.cells[0]})"
      fill-opacity={0.22 + @glow}
    />
  }
}

view Water() {
  live pools = shapes.boxes(cells_that_are(:pool))

  <linearGradient id="deep" gradientUnits="userSpaceOnUse" x2="0" y1="120" y2={height}>
    <stop offset="0" stop-color="#46b5bd"/>
    <stop offset="0.55" stop-color="#1f819c"/>
    <stop offset="1" stop-color="#0d3f66"/>
  </linearGradient>
  <MovingWater source={:sea}/>
  for letter in workshop.bay_letters { <MovingWater source={:bay(letter)}/> }
  <path class="pools" d={@pools} fill="url(#deep)"/>
}

view MovingWater(source: Source) {
  live tidal = shapes.boxes(
    cells_that_are(:tidal).filter(cell => workshop.instrument.shore.source_at(cell) == source)
  )
  live surface = surface_line(source)
  live number = if source is :bay(letter) { 1 + Int(letter) } else { 0 }

  <clipPath id="tidal-{@number}"><path d={@tidal}/></clipPath>
  <g clip-path="url(#tidal-{@number})" data-letter={source.letter()?.label}>
    <path d="{@surface}V{height}H0z" fill="url(#deep)"/>
    <path
      d={@surface}
      fill="none"
      stroke="#9be9e6"
      stroke-opacity="0.2"
      stroke-width="7"
      transform="translate(0 3.5)"
    />
    <path class="surface" d={@surface} fill="none" stroke="#dcfbf7" stroke-width="1.2"/>
  </g>
}

// A gate hides the water that's in it, which would otherwise spill into the picture of its bay.
fn cells_that_are(wetness: Wetness) -> List<Cell> {
  List<Cell>
    .filled_by(cell_count, cell => cell)
    .filter(
      cell => workshop.instrument.shore.wetness_at(cell) == wetness
        and workshop.carved.at(cell).holds_air()
    )
}

const cliff_face = 110.0
const wave_speed = 55.0

// Out at sea it shows the swells that are on their way. From the cliff's face in, it's level.
fn surface_line(source: Source) -> Text {
  if source != :sea {
    return "M0 {y_of(playback.levels.of(source)).to_fixed(1)}H{width}"
  }

  (waves, sea, lineup) = (playback.waves, workshop.sea, workshop.lineup)
  points = List.filled_by(23, step => {
    x = cliff_face * F64(step) / 22.0
    seconds = (cliff_face - x) / wave_speed
    Point { x, y: y_of(waves.level_in(sea, lineup, :sea, seconds)) }
  })

  "{shapes.polyline(points)}H{width}"
}
