// The whistle that's on the bench, and the changes that can be made to it.
//
// A drag or a slider changes the whistle many times, and only counts as one step for Undo once it
// has been settled.
import widgets/toasts
import ../rules/maker
import ../rules/transposing { Direction }
import ../rules/whistle { Hole, Position, Refusal, Whistle }
import ./dragging
import ./history
import ./shelf

pub const bit_radius = 32

pub var current = history.settled
pub var selected: Size? = none

table explain(refusal: Refusal) -> Str {
  :no_fingers_left => "Seven holes is the most. Plug one to drill another."
  :off_the_tube    => "A hole has to fit on the bare brass."
  :too_close       => "That's too close to another hole."
}

// The hole that the bit would make. A position beyond the tube is left for the whistle to refuse.
pub fn hole_at(position: Int) -> Hole {
  Hole { position: Position.of(position) else 0, radius: bit_radius }
}

// Returns the new hole's index, or none if it was refused.
pub fn drill(position: Int) -> Size? {
  settle()
  @selected = @current.drill(hole_at(position)) catch refusal {
    toasts.show(explain(refusal), kind: :warning)
    return none
  }

  settle()
  @selected
}

pub fn drill_next() {
  _ = drill(maker.next_place(@current, bit_radius) else return)
}

pub fn select(index: Size) {
  if @selected == index { return }
  settle()
  @selected = index
}

pub fn move_selected(position: Int) { @current.move(@selected else return, position) }

pub fn resize_selected(radius: Int) { @current.resize(@selected else return, radius) }

pub fn tune_selected() {
  maker.tune(edit @current, @selected else return)
  settle()
}

pub fn plug_selected() {
  @current.plug(@selected else return)
  @selected = none
  settle()
}

pub fn cut(length: Int) { @current.cut(length) }

pub fn can_transpose(direction: Direction) -> Bool {
  transposing.transpose(@current, direction) is not none
}

pub fn transpose(direction: Direction) {
  settle()
  transposed = transposing.transpose(@current, direction) else return
  @current = transposed.whistle
  settle()
  if transposed.is_crowded {
    toasts.show("A hole had no room to go where it belongs, so check the tuning.", kind: :warning)
  }
}

pub fn start_from(other: Whistle) {
  settle()
  history.start_from(other)
  show_another()
}

pub fn throw_away() {
  settle()
  if history.throw_away() { show_another() }
}

task open_link {
  history.borrow(shelf.linked() else return)
  show_another()
}

fn show_another() {
  @selected = none
  @current = history.settled
}

// Makes one step of all that's changed since the last. A hole's drag ends here, since the next step
// may renumber the holes or move them.
pub fn settle() {
  dragging.end_hole_drag()
  history.reshape(@current)
}

// Ends any drag, and takes back what it did.
pub fn abandon() {
  dragging.cancel_all()
  @current = history.settled
}

pub fn step_back() {
  settle()
  dragging.cancel_all()
  history.step_back()
  show_step()
}

pub fn step_forward() {
  settle()
  history.step_forward()
  show_step()
}

// A hole stays picked unless the holes may have been renumbered.
fn show_step() {
  if history.settled.holes.size != @current.holes.size { @selected = none }
  @current = history.settled
}
