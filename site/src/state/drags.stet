// The drags that are under way on the coast's sliders, which Undo and Redo drop.
import ./workshop

var under_way = 0
var cancellations = 0

// A drag is under way for as long as it waits here, so one whose slider has gone doesn't count.
pub fn wait_for_cancel() {
  @under_way += 1
  on_exit(() => @under_way -= 1)
  so_far = @cancellations
  await until @cancellations > so_far
}

// Takes back the drags that are under way. Returns false if there are none.
pub fn cancel() -> Bool {
  if @under_way == 0 { return false }
  @cancellations += 1
  workshop.abandon()
  true
}
