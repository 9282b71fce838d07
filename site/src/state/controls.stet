// The controls that a pointer can drag, and the gesture that's under way on each.
import ../rules/letters { Letter }
import ./gesture { Gesture }
import ./workshop

pub type Control =
  | cliff
  | swell_height(Size)
  | swell_period(Size)
  | tide_range
  | tide_period
  | lateness(Letter)
  | chart
  | volume

// A held tide and the volume are no part of a coast, so they have nothing to do with Undo.
fn Control.is_for_coast(self) -> Bool { self is not :chart | :volume }

// A control has one pointer at a time, and takes no notice of a second.
var gestures = Map<Control, Gesture>()

pub fn gesture_on(control: Control) -> Gesture { @gestures.get(control) else :idle }

fn gesture_by(event: PointerEvent, control: Control) -> Gesture {
  current = gesture_on(control)
  if current.pointer() == event.id { current } else { :idle }
}

// Returns false if the press doesn't begin a gesture.
pub fn press(control: Control, event: PointerEvent, can_scroll: Bool = true) -> ignorable Bool {
  if event.button != 0 or gesture_on(control).pointer() is not none { return false }
  @gestures[control] = Gesture(event, can_scroll)
  true
}

// Returns true if this pointer is now working the control.
pub fn move(control: Control, event: PointerEvent) -> Bool {
  before = gesture_by(event, control)
  if before.may_scroll() { @gestures[control] = before.after_move(event) }
  gesture_by(event, control) is :working(_)
}

// Ends this pointer's gesture, and returns what that was.
pub fn lift(control: Control, event: PointerEvent) -> Gesture {
  ended = gesture_by(event, control)
  if ended is not :idle { forget(control) }
  ended
}

// The same, when the browser takes the pointer away to scroll, or for a pinch or a palm.
pub fn lose(control: Control, event: PointerEvent) -> Gesture {
  ended = lift(control, event)
  if ended.may_scroll() { @gestures[control] = :scrolling }
  ended
}

// A finger that the browser has taken gets no pointerup, but its touch still ends.
pub fn end_touch(control: Control) {
  if gesture_on(control) is :scrolling { forget(control) }
}

pub fn forget(control: Control) { _ = @gestures.swap_remove(control) }

// Makes what a control has done to the coast one step to undo.
pub fn settle(control: Control) {
  if control.is_for_coast() { workshop.settle() }
}

// Takes back the control's gesture, and its changes to the coast. Returns false if there's none.
pub fn drop(control: Control) -> ignorable Bool {
  if not control.is_for_coast() { return false }
  dropped = gesture_on(control).after_drop() else return false

  // The browser goes on sliding a slider until its pointer lifts, but the cliff is free at once.
  if control == :cliff { forget(control) } else { @gestures[control] = dropped }
  workshop.abandon()
  true
}

// Two hands can be at work at once, and both are dropped. Returns false if there was none to drop.
pub fn drop_all() -> Bool {
  var has_dropped = false
  for control in @gestures.keys() {
    if drop(control) { has_dropped = true }
  }

  has_dropped
}
