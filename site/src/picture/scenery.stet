// The parts of the picture that don't move. Each is an <svg> of its own, so that the browser
// needn't paint it again when the water does.
import ../rules/cliff { Cliff, is_land }
import ./shapes { Point, height, width }

const land = shapes.outline(cell => is_land(cell))

// The sky, and the wall at the back of the caves.
pub view Backdrop() {
  <svg viewBox="0 0 {width} {height}" aria-hidden="true">
    <linearGradient id="dusk" x2="0" y2="1">
      <stop offset="0" stop-color="#17254a"/>
      <stop offset="0.25" stop-color="#4b4d7e"/>
      <stop offset="0.48" stop-color="#c47f86"/>
      <stop offset="0.7" stop-color="#f8c38d"/>
    </linearGradient>
    <radialGradient id="halo">
      <stop offset="0.2" stop-color="#fff2d0" stop-opacity="0.4"/>
      <stop offset="1" stop-color="#fff2d0" stop-opacity="0"/>
    </radialGradient>
    <rect width={width} height={height} fill="url(#dusk)"/>
    for star in 1..46 {
      <circle
        cx={star * star * 37 % width}
        cy={star * 53 % 61}
        r={0.3 + F64(star % 3) * 0.17}
        fill="#fff"
        opacity="0.65"
      />
    }
    <circle cx="56" cy="58" r="46" fill="url(#halo)"/>
    <circle cx="56" cy="58" r="12" fill="#fff4da"/>
    <path
      d="M84 98q4-4 7 0q3-4 7-1M68 110q3-3 5 0q2-3 5-1M101 86q2-2 4 0q2-2 4-1"
      fill="none"
      stroke="#232747"
      stroke-width="0.9"
      stroke-linecap="round"
    />
    <Lighthouse/>
    <path d={land} fill="#2b2c45"/>
  </svg>
}

view Lighthouse() {
  <g transform="translate(586 72)">
    <circle cy="-35" r="24" fill="url(#halo)"/>
    <path d="M-7 0L-4-31H4L7 0z" fill="#e9e2da"/>
    <path d="M-6.3-7L-5.6-14H5.6L6.3-7zM-5-21L-4.4-27H4.4L5-21z" fill="#b8504b"/>
    <path d="M-3-38H3V-32H-3z" fill="#ffe9a3"/>
    <path d="M-6-32.5H6V-30.5H-6zM-4.5-38L0-43L4.5-38z" fill="#1d2036"/>
  </g>
}

// The rock, with the caves and vents cut out of it.
pub view Rock(carved: Cliff) {
  live walls = shapes.outline(cell => carved.at(cell) != :open)

  <svg viewBox="0 0 {width} {height}" aria-hidden="true">
    <linearGradient id="stone" x2="0" y2="1">
      <stop offset="0.15" stop-color="#8a7368"/>
      <stop offset="0.6" stop-color="#5b5054"/>
      <stop offset="1" stop-color="#30343f"/>
    </linearGradient>
    <pattern
      id="grit"
      width="37"
      height="29"
      patternUnits="userSpaceOnUse"
      patternTransform="rotate(-4)"
    >
      <path
        d="M2 4h5M19 9h2M28 3h1M10 17h1M24 21h6M5 25h2M33 14h1"
        stroke="#000"
        stroke-opacity="0.16"
        stroke-width="0.7"
        stroke-linecap="round"
      />
      <path
        d="M12 7h1M30 10h3M16 24h2M3 13h2"
        stroke="#fff"
        stroke-opacity="0.1"
        stroke-width="0.7"
        stroke-linecap="round"
      />
    </pattern>
    <mask id="cut">
      <path class="walls" d={@walls} fill="#fff"/>
      <path
        class="cracks"
        d={shapes.cracks(carved)}
        fill="none"
        stroke="#000"
        stroke-width="3.6"
        stroke-linecap="round"
      />
    </mask>
    <filter id="soft"><feGaussianBlur stdDeviation="6"/></filter>
    <clipPath id="land"><path d={land}/></clipPath>
    <path d={@walls} fill="#070a16" opacity="0.75" filter="url(#soft)" clip-path="url(#land)"/>
    <g mask="url(#cut)">
      <rect width={width} height={height} fill="url(#stone)"/>
      for layer in 0..19 {
        <path
          d={stratum(layer)}
          fill="none"
          stroke={if layer % 2 == 0 { "#000" } else { "#ffe2c4" }}
          stroke-opacity="0.06"
          stroke-width={2 + layer * 7 % 11}
        />
      }
      <rect width={width} height={height} fill="url(#grit)"/>
      <path d={@walls} fill="none" stroke="#ffe2c4" stroke-opacity="0.22" stroke-width="2.4"/>
      <clipPath id="clifftop"><rect width={width} height="96"/></clipPath>
      <path d={land} fill="none" stroke="#6f9460" stroke-width="7" clip-path="url(#clifftop)"/>
    </g>
  </svg>
}

fn stratum(layer: Int) -> Text {
  shapes.polyline(List.filled_by(33, step => {
    x = F64(step) * 20.0
    Point { x, y: 96.0 + F64(layer) * 16.0 - x * 0.06 + 4.0 * (x / 70.0 + F64(layer) * 0.5).sin() }
  }))
}
