// The tool in the listener's hand, and the stroke that it's making.
import ../rules/cliff { Ground }
import ../rules/grid { Cell }
import ../rules/letters { Letter }
import ./controls
import ./workshop

pub table Tool | label: Str | hint: Str {
  cave         | "Cave"     | "Drag through the rock to dig. Bigger chambers sing deeper."
  vent         | "Vent"     | "Drag from a chamber to the sky to give it a voice. Longer vents sing deeper."
  fill         | "Fill"     | "Drag to put the rock back. A wall that hangs from the roof splits a pocket."
  sluice       | "Sluice"   | "Drag from rock to rock across a passage. The caves behind it get their own beat."
}

// Widths are in cells.
pub table Brush | label: Str     | width: Int {
  small         | "Small brush"  | 1
  medium        | "Medium brush" | 3
  large         | "Large brush"  | 5
}

pub var tool = Tool.cave
pub var brush = Brush.medium
pub var letter = Letter.a
pub var cursor: Cell? = none

pub live width = if @tool is :vent | :sluice { 1 } else { @brush.width }

live ground: Ground = match @tool {
  :cave => :open
  :vent => :vent
  :fill => :rock
  :sluice => :sluice(@letter)
}

pub fn choose_tool(chosen: Tool) { @tool = chosen }
pub fn choose_brush(chosen: Brush) { @brush = chosen }

pub fn choose_sluice(chosen: Letter) {
  @tool = :sluice
  @letter = chosen
}

pub fn press(event: PointerEvent, cell: Cell) {
  if is_another_carving(event) { return }
  controls.press(:cliff, event, can_scroll: false)
  @cursor = cell
  cut_to(cell)
}

pub fn move(event: PointerEvent, cell: Cell) {
  if is_another_carving(event) { return }
  if not controls.move(:cliff, event) { @cursor = cell } else if @cursor != cell { cut_to(cell) }
}

// If the pointer comes back still carving, it starts afresh where it comes in.
pub fn leave(event: PointerEvent) {
  if not is_another_carving(event) { @cursor = none }
}

pub fn lift(event: PointerEvent) {
  if controls.lift(:cliff, event) is :working(_) { workshop.settle() }
}

pub fn lose(event: PointerEvent) {
  if controls.lose(:cliff, event) is :working(_) { workshop.abandon() }
}

// Another tab can remove the coast in the middle of a stroke, which mustn't go on in the next one.
task drop_stroke {
  restart on workshop.listing

  controls.drop(:cliff)
}

// The keyboard's way to move, and to carve. If no cursor is showing, this only shows it.
pub fn step(from: Cell, to: Cell, is_cutting: Bool) {
  was_showing = @cursor is not none
  @cursor = to
  if not (is_cutting and was_showing) { return }
  workshop.carve(from, to, @width, @ground)
  workshop.settle()
}

// A second finger mustn't move the cursor, or the stroke would draw lines across to it.
fn is_another_carving(event: PointerEvent) -> Bool {
  controls.gesture_on(:cliff).pointer() is some(other) and other != event.id
}

fn cut_to(cell: Cell) {
  workshop.carve(@cursor else cell, cell, @width, @ground)
  @cursor = cell
}
