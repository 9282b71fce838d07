// Hands out the time that the water has to move by, in milliseconds. It comes with each frame, or
// on request while there are none, and is never handed out twice.

// A longer gap between frames means that nobody was watching or listening, and counts as this long.
const longest_frame = 250

// A frame that's this late may never come. It's under `longest_frame`, so that a listener's sea
// loses no time.
const overdue_after = 200

// The last frame's own time stamp, and when it came by the page's clock.
var last_stamp: F64? = none
var last_drawn = Clock.monotonic()

// How much time `take_overdue` has handed out since then.
var taken = 0

pub fn next_frame() -> Int {
  before = @last_stamp else await Window.next_frame()
  now = await Window.next_frame()
  passed = (now.round() - before.round() - F64(@taken)).to_int_clamped(0, longest_frame)
  (@last_stamp, @last_drawn, @taken) = (now, Clock.monotonic(), 0)
  passed
}

// Returns 0 unless the frames seem to have stopped.
pub fn take_overdue() -> Int {
  waited = (Clock.monotonic() - @last_drawn).ms()
  if waited < overdue_after { return 0 }
  passed = waited - @taken
  @taken = waited
  passed
}
