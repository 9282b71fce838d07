// Tells a press that works a control from a touch that's about to scroll the page.

// A browser has decided whether to scroll by the time that a finger has gone this many pixels.
const slop = 16.0

// While it `may_scroll`, a press mustn't change anything. If it's lifted in that state it was a
// tap, and if the browser takes it to scroll, it's canceled.
pub type Press { pub readonly pointer: Int, x: F64, y: F64, pub readonly may_scroll: Bool }

// `can_scroll` says that the control's `touch-action` has `pan-y`. It must never have `pan-x`.
pub fn Press.new(event: PointerEvent, can_scroll: Bool = true) -> Press {
  Press {
    pointer: event.id,
    x: event.client_x,
    y: event.client_y,
    may_scroll: can_scroll and (event.touch or event.pen),
  }
}

// A finger that sets off sideways won't scroll, wherever it goes next.
pub fn Press.follow(edit self, event: PointerEvent) {
  (across, down) = (event.client_x - @x, event.client_y - @y)
  if across.hypot(down) > slop and across.abs() > down.abs() { @may_scroll = false }
}
