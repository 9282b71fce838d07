// The sluices, which are drawn as gates with their letters on.
import ../rules/cliff { Cliff }
import ../rules/flood { flood }
import ../rules/grid { Cell, cell_count }
import ../rules/letters { Letter }
import ./shapes { center_of }

// Brass, silver and copper.
pub table color_of(letter: Letter) -> Literal {
  :a => "#f2cf7a"
  :b => "#d5deec"
  :c => "#f2a384"
}

// Sluice cells of one letter that touch.
data Gate { key top: Cell, letter: Letter, cells: List<Cell> }

fn find_gates(carved: Cliff) -> List<Gate> {
  var found = List<Gate>(), is_taken = List.filled(cell_count, false)
  for top in reverse 0..cell_count {
    :sluice(letter) = carved.at(top) else continue
    if is_taken[top] { continue }
    cells = flood(edit is_taken, top, (_, to) => carved.at(to) == :sluice(letter))
    found.push(Gate { top, letter, cells })
  }

  found
}

pub view Gates(carved: Cliff) {
  live gates = find_gates(carved)

  <svg viewBox="0 0 {shapes.width} {shapes.height}" aria-hidden="true">
    <pattern id="bars" width="10" height="10" patternUnits="userSpaceOnUse">
      <rect width="10" height="10" fill="#1b2233"/>
      <path d="M3.4 0v10M6.6 0v10M0 5h10" stroke="#b9c4d8" stroke-width="1"/>
    </pattern>
    for gate in @gates {
      <path
        class="gate"
        d={shapes.boxes(gate.cells, side: 0, edge: 0)}
        fill="url(#bars)"
        stroke={color_of(gate.letter)}
      />
    }
    for gate in @gates {
      <g transform="translate({center_of(gate.top).text()})">
        <g class="plate">
          <rect x="-5" y="-5" width="10" height="10" rx="1.5" fill={color_of(gate.letter)}/>
          <text y="3">{gate.letter.label}</text>
        </g>
      </g>
    }
  </svg>
}
