// The coast that's being made, and its history.
import extra/undo
import ../coasts/places { Place, home }
import ../coasts/shelving { Listing }
import ../rules/cliff { Ground, Letter }
import ../rules/coast { Coast }
import ../rules/grid { Cell }
import ../rules/organ { Organ }
import ../rules/pitch { Tuning }
import ../rules/sea { Lateness, Swell, Tide, most_swells }
import ./shelf

pub var listing = shelf.last_open()
pub live place = @listing.place

// `current` runs ahead of `settled` during a gesture, which then becomes one step to undo.
var settled = shelf.load(@place)
pub var current = @settled
var history = undo.History<Coast>.new(max_steps: 200)

pub live carved = @current.cliff
pub live sea = @current.sea
pub live tuning = @current.tuning
pub live instrument = Organ(@carved)
pub live letters = Letter.all.filter(letter => @carved.has_sluice(letter))
pub live bay_letters = Letter.all.filter(letter => @instrument.shore.has_bay(letter))

live original = shelf.original(@place)
pub live is_changed = @settled != @original
pub live can_undo = @history.can_undo()
pub live can_redo = @history.can_redo()

pub fn carve(from: Cell, to: Cell, width: Int, ground: Ground) {
  @current.cliff.carve_line(from, to, width, ground)
}

pub fn set_swell(index: Size, swell: Swell) { @current.sea.swells[index] = swell }
pub fn set_tide(tide: Tide) { @current.sea.tide = tide }

pub fn set_tick(letter: Letter, index: Size, is_ticked: Bool) {
  @current.sea.swells[index].ticks[Int(letter)] = is_ticked
}

pub fn set_lateness(letter: Letter, lateness: Lateness) {
  @current.sea.lateness[Int(letter)] = lateness
}

pub fn add_swell() {
  if @sea.swells.size < most_swells { @current.sea.swells.push(Swell { height: 40, period: 29 }) }
  settle()
}

pub fn remove_swell(index: Size) {
  if @sea.swells.size == most_swells { _ = @current.sea.swells.remove(index) }
  settle()
}

pub fn set_tuning(chosen: Tuning) {
  @current.tuning = chosen
  settle()
}

pub fn start_over() {
  @current = @original
  settle()
}

pub fn settle() {
  if @current == @settled { return }
  @history.record(@settled)
  keep()
}

pub fn abandon() { @current = @settled }

pub fn step_back() {
  abandon()
  if @history.undo(edit @current) { keep() }
}

pub fn step_forward() {
  abandon()
  if @history.redo(edit @current) { keep() }
}

fn keep() {
  @settled = @current
  shelf.save(@listing, @current)
}

pub fn open(chosen: Place) { move_to(shelf.note_open(chosen)) }

fn move_to(next: Listing) {
  if next == @listing { return }
  @listing = next
  reload()
}

pub fn remove(unwanted: Listing) {
  shelf.remove(unwanted)
  open(home)
}

// The history is dropped, or Undo would put one coast or one tab's work in place of another.
fn reload() {
  @settled = shelf.load(@place)
  @current = @settled
  @history.clear()
}

live saved_code = shelf.saved_code(@place)
live is_removed = not shelf.has(@listing)

task follow_other_tabs {
  restart on @saved_code, @is_removed

  // This saves nothing, since tabs that all saved at once could undo the other's next change.
  if @is_removed { return move_to(shelf.listing(home)) }
  if shelf.load(@place) != @settled { reload() }
}
