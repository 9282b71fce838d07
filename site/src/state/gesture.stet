// What one pointer is doing to a control, from when it goes down until it's gone.

// A browser has decided whether to scroll by the time that a finger has gone this many pixels.
const slop = 16.0

// A pointer, and where it went down.
pub data Press { pointer: Int, x: F64, y: F64 }

// A finger that sets off sideways won't scroll, wherever it goes next.
fn Press.sets_off_sideways(self, event: PointerEvent) -> Bool {
  (across, down) = (event.client_x - @x, event.client_y - @y)
  event.id == @pointer and across.hypot(down) > slop and across.abs() > down.abs()
}

pub type Gesture =
  | idle
  // A finger that may yet scroll the page, and so mustn't change anything. If it's lifted now, it
  // was a tap.
  | undecided(Press)
  | working(Press)
  // Undo or Redo has taken it back, and its pointer is still down.
  | dropped(Press, may_scroll: Bool)
  // The browser has taken the finger to scroll with, and it's still on the screen.
  | scrolling

// `can_scroll` says that the control's `touch-action` has `pan-y`. It must never have `pan-x`.
pub fn Gesture.new(event: PointerEvent, can_scroll: Bool) -> Gesture {
  press = Press { pointer: event.id, x: event.client_x, y: event.client_y }
  if can_scroll and (event.touch or event.pen) { :undecided(press) } else { :working(press) }
}

// The pointer that has the control, if any has.
pub fn Gesture.pointer(self) -> Int? {
  match self {
    :undecided(press) | :working(press) | :dropped(press, _) => press.pointer
    :idle | :scrolling => none
  }
}

pub fn Gesture.may_scroll(self) -> Bool { self is :undecided(_) | :dropped(_, true) }

pub fn Gesture.after_move(self, event: PointerEvent) -> Gesture {
  match self {
    :undecided(press) if press.sets_off_sideways(event) => :working(press)
    :dropped(press, true) if press.sets_off_sideways(event) => :dropped(press, false)
    else => self
  }
}

// Returns none if there's nothing left to drop.
pub fn Gesture.after_drop(self) -> Gesture? {
  match self {
    :undecided(press) | :working(press) => Gesture.dropped(press, @may_scroll())
    :idle | :dropped(_, _) | :scrolling => none
  }
}
