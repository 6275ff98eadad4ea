// The whistle that's on the bench, and the changes that can be made to it.
//
// A drag or a slider changes the whistle many times, and only counts as one step for Undo once it
// has been settled.
import extra/undo
import widgets/toasts
import ../rules/blueprint { Pattern }
import ../rules/collection { Item }
import ../rules/maker
import ../rules/transposing { Direction }
import ../rules/whistle { Hole, Position, Refusal, Whistle }
import ./shelf

pub const bit_radius = 32

pub var current = shelf.saved() else Pattern.plain.build()
pub var selected: Size? = none

// The selected hole as it was when the pointer took hold of it, for as long as that drag lasts.
pub var grabbed: Hole? = none

// How many times Escape or Undo has taken something back. A slider's drag is over once this rises.
pub var takebacks = 0

// A step changes the whistle on the bench, or puts another in its place and keeps it or not.
type Step = change | swap | throw_away

// `saved_as` is all that a change to this whistle may replace on the shelf. A whistle that's
// borrowed, such as a friend's, isn't saved until it's changed.
data Version { whistle: Whistle, reached_by: Step, saved_as: List<Item>, is_borrowed: Bool = false }

var settled = as_opened(@current)
var history = undo.History<Version>.new()

pub live can_undo = @history.can_undo()
pub live can_redo = @history.can_redo()

table explain(refusal: Refusal) -> Str {
  :no_fingers_left => "Seven holes is the most. Plug one to drill another."
  :off_the_tube    => "A hole has to fit on the bare brass."
  :too_close       => "That's too close to another hole."
}

fn as_opened(whistle: Whistle) -> Version {
  saved_as = shelf.items_like(whistle)
  Version { whistle, reached_by: :swap, is_borrowed: saved_as.is_empty(), saved_as }
}

// The hole that the bit would make. A position beyond the tube is left for the whistle to refuse.
pub fn hole_at(position: Int) -> Hole {
  Hole { position: Position.of(position) else 0, radius: bit_radius }
}

// Returns the new hole's index, or none if it was refused.
pub fn drill(position: Int) -> Size? {
  settle()
  @selected = @current.drill(hole_at(position)) catch refusal {
    toasts.show(explain(refusal), kind: :warning)
    return none
  }

  settle()
  @selected
}

pub fn drill_next() {
  _ = drill(maker.next_place(@current, bit_radius) else return)
}

pub fn select(index: Size) {
  if @selected == index { return }
  settle()
  @selected = index
}

pub fn grab(index: Size) {
  select(index)
  @grabbed = @current.holes[index]
}

pub fn move_selected(position: Int) { @current.move(@selected else return, position) }

pub fn resize_selected(radius: Int) { @current.resize(@selected else return, radius) }

pub fn tune_selected() {
  maker.tune(edit @current, @selected else return)
  settle()
}

pub fn plug_selected() {
  @current.plug(@selected else return)
  @selected = none
  settle()
}

pub fn cut(length: Int) { @current.cut(length) }

pub fn can_transpose(direction: Direction) -> Bool {
  transposing.transpose(@current, direction) is not none
}

pub fn transpose(direction: Direction) {
  settle()
  transposed = transposing.transpose(@current, direction) else return
  @current = transposed.whistle
  settle()
  if transposed.is_crowded {
    toasts.show("A hole had no room to go where it belongs, so check the tuning.", kind: :warning)
  }
}

pub fn start_from(other: Whistle) {
  settle()
  swap_for(Version { whistle: other, reached_by: :swap, saved_as: shelf.items_like(other) })
  save()
}

// This asks the shelf, since another tab may have changed the whistle or thrown it away.
pub fn is_saved() -> Bool {
  shelf.items_like(@current).any(item => @settled.saved_as.has(item))
}

pub fn throw_away() {
  settle()
  plain = Pattern.plain.build()
  if not shelf.throw_away(@settled.saved_as, plain) { return }
  swap_for(Version { whistle: plain, reached_by: :throw_away, saved_as: [] })
}

fn swap_for(other: Version) {
  @selected = none
  if other.whistle == @current { return }
  @history.record(@settled)
  @settled = other
  @current = other.whistle
}

fn save() {
  if @settled.is_borrowed { return shelf.open_with(@current) }
  @settled.saved_as = shelf.save(@current, @settled.saved_as)
}

// Ends any drag, and keeps what it did.
pub fn settle() {
  @grabbed = none
  if @current == @settled.whistle { return }
  @history.record(@settled)
  @settled = Version { whistle: @current, reached_by: :change, saved_as: @settled.saved_as }
  save()
}

// Ends any drag, and takes back what it did.
pub fn abandon() {
  @grabbed = none
  @takebacks += 1
  @current = @settled.whistle
}

pub fn step_back() {
  settle()
  @takebacks += 1
  before = @settled
  if @history.undo(edit @settled) { show_settled(before, before.reached_by) }
}

pub fn step_forward() {
  settle()
  before = @settled
  if not @history.redo(edit @settled) { return }
  if @settled.reached_by == :throw_away
      and not shelf.throw_away(before.saved_as, @settled.whistle) {
    @history.undo(edit @settled)
    return
  }

  show_settled(before, @settled.reached_by)
}

fn show_settled(before: Version, step: Step) {
  if @settled.whistle.holes.size != @current.holes.size { @selected = none }
  @current = @settled.whistle
  if step == :change {
    @settled.saved_as = before.saved_as
    @settled.is_borrowed = false
  }

  save()
}

// Looking at a friend's whistle doesn't replace the saved one, and Undo goes back to that. It's
// another whistle even if it has the same shape.
task open_link {
  whistle = shelf.linked() else return
  linked = Version { whistle, reached_by: :swap, saved_as: [], is_borrowed: true }
  if whistle == @current { @settled = linked } else { swap_for(linked) }
}
