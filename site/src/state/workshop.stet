// The whistle that's on the bench, and the changes that can be made to it.
//
// A drag or a slider changes the whistle many times, and only counts as one step for Undo once it
// has been settled.
import extra/undo
import widgets/toasts
import ../rules/blueprint { Pattern }
import ../rules/chart { Tolerance }
import ../rules/maker
import ../rules/whistle { Hole, Position, Refusal, Whistle }
import ./shelf

pub const bit_radius = 32

pub var current = shelf.saved() else Pattern.plain.build()
pub var selected: Size? = none
pub var tolerance: Tolerance = 25

// The selected hole as it was when the pointer took hold of it, for as long as that drag lasts.
pub var grabbed: Hole? = none

// The versions of one whistle share a number, and a whistle that takes its place has the next.
data Version { whistle: Whistle, number: Int }

var settled = Version { whistle: @current, number: 0 }
var history = undo.History<Version>.new()

pub live trials = chart.try_every_fingering(@current)
pub live entries = chart.entries(@trials, @tolerance)
pub live can_undo = @history.can_undo()
pub live can_redo = @history.can_redo()

table explain(refusal: Refusal) -> Str {
  :no_fingers_left => "Seven holes is the most. Plug one to drill another."
  :off_the_tube    => "A hole has to fit on the bare brass."
  :too_close       => "That's too close to another hole."
}

// The hole that the bit would make. A position beyond the tube is left for the whistle to refuse.
pub fn hole_at(position: Int) -> Hole {
  Hole { position: Position.of(position) else 0, radius: bit_radius }
}

pub fn drill(position: Int) {
  settle()
  @selected = @current.drill(hole_at(position)) catch refusal {
    toasts.show(explain(refusal), kind: :warning)
    return
  }

  settle()
}

pub fn drill_next() { drill(maker.next_place(@current, bit_radius) else return) }

pub fn select(index: Size) {
  if @selected == index { return }
  settle()
  @selected = index
}

pub fn grab(index: Size) {
  select(index)
  @grabbed = @current.holes[index]
}

pub fn move_selected(position: Int) { @current.move(@selected else return, position) }

pub fn resize_selected(radius: Int) { @current.resize(@selected else return, radius) }

pub fn tune_selected() {
  maker.tune(edit @current, @selected else return)
  settle()
}

pub fn plug_selected() {
  @current.plug(@selected else return)
  @selected = none
  settle()
}

pub fn cut(length: Int) { @current.cut(length) }

pub fn start_from(other: Whistle) {
  swap_for(other)
  shelf.save(other, replaces: none)
}

fn swap_for(other: Whistle) {
  settle()
  @selected = none
  if other == @current { return }
  @history.record(@settled)
  @settled = Version { whistle: other, number: @settled.number + 1 }
  @current = other
}

pub fn set_tolerance(cents: Tolerance) { @tolerance = cents }

// Ends any drag, and keeps what it did.
pub fn settle() {
  @grabbed = none
  if @current == @settled.whistle { return }
  @history.record(@settled)
  shelf.save(@current, replaces: @settled.whistle)
  @settled.whistle = @current
}

// Ends any drag, and takes back what it did.
pub fn abandon() {
  @grabbed = none
  @current = @settled.whistle
}

pub fn step_back() {
  settle()
  before = @settled
  if @history.undo(edit @settled) { show_settled(before) }
}

pub fn step_forward() {
  settle()
  before = @settled
  if @history.redo(edit @settled) { show_settled(before) }
}

fn show_settled(before: Version) {
  if @settled.whistle.holes.size != @current.holes.size { @selected = none }
  @current = @settled.whistle
  shelf.save(
    @current,
    replaces: if before.number == @settled.number { copy before.whistle } else { none },
  )
}

// Looking at a friend's whistle doesn't replace the saved one, and Undo goes back to that.
task open_link { swap_for(shelf.linked() else return) }
