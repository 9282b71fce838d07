// The side view of the cliff, as a stack of layers. The top one takes the pointer and the keys.
import ../rules/grid { Cell, cell_at, column_of, columns, row_of, rows }
import ../state/chisel
import ../state/workshop
import ./blowholes { Blowholes }
import ./caves { Caves }
import ./gates { Gates }
import ./scenery { Backdrop, Rock }
import ./shapes

pub view Cutaway() {
  <div class="cutaway">
    <Backdrop/>
    <Caves/>
    <Rock carved={workshop.carved}/>
    <Gates carved={workshop.carved}/>
    <Blowholes/>
    <svg
      id="cliff"
      viewBox="0 0 {shapes.width} {shapes.height}"
      role="application"
      aria-label="The cliff. Arrow keys move, Space carves, and Shift with an arrow carves a line."
      tabindex="0"
      on.pointerdown={if event.button == 0 { chisel.press(event, cell_nearest(event)) }}
      on.pointermove={follow(event)}
      on.pointerup={chisel.lift(event)}
      on.pointercancel={chisel.lose(event)}
      on.pointerleave={chisel.leave(event)}
      on.contextmenu.prevent={}
      on.keydown={press_key(event)}
    >
      if chisel.cursor is some(cell) {
        middle = shapes.center_of(cell)
        <circle class="cursor" cx={middle.x} cy={middle.y} r={chisel.width * shapes.cell_size / 2}/>

        // A finger hides the cell that it's on, and these show its column and row.
        if chisel.tool == :sluice {
          <path class="sights" d="M{middle.x} 0V{shapes.height}M0 {middle.y}H{shapes.width}"/>
        }
      }
    </svg>
  </div>
}

fn cell_nearest(event: PointerEvent) -> Cell {
  column = (event.x / event.width * F64(columns)).floor().to_int_clamped(0, columns - 1)
  from_top = (event.y / event.height * F64(rows)).floor().to_int_clamped(0, rows - 1)
  (rows - 1 - from_top) * columns + column
}

// A stroke that leaves the picture carves as far as its edge, but not along it.
fn follow(event: PointerEvent) {
  is_inside = 0.0 <= event.x < event.width and 0.0 <= event.y < event.height
  if is_inside or chisel.cursor is not none { chisel.move(event, cell_nearest(event)) }
  if not is_inside { chisel.leave(event) }
}

const middle_cell: Cell = rows / 2 * columns + columns / 2

fn press_key(event: KeyEvent) {
  (across, up) = match event.key {
    "ArrowLeft" => (-1, 0)
    "ArrowRight" => (1, 0)
    "ArrowUp" => (0, 1)
    "ArrowDown" => (0, -1)
    " " => (0, 0)
    else => return
  }

  event.prevent_default()
  from = chisel.cursor else middle_cell
  to = cell_at(column_of(from) + across, row_of(from) + up) else from
  chisel.step(from, to, event.shift or event.key == " ")
}
