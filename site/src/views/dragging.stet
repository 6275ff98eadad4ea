// Dragging a hole, which moves it if the drag begins sideways and widens it if it begins upward.
import ../state/workshop

// The pointer has to go this many pixels before the drag has a direction.
const slack = 4.0
const pixels_per_tenth_of_radius = 4.0

type Direction = undecided | along | across
data Drag { pointer: Int, from_x: F64, from_y: F64, direction: Direction = :undecided }

var drag: Drag? = none

fn is_dragging(event: PointerEvent) -> Bool {
  workshop.grabbed is not none and @drag?.pointer == event.id
}

pub fn take_hold(index: Size, event: PointerEvent) {
  if event.button != 0 { return }
  workshop.grab(index)
  @drag = Drag { pointer: event.id, from_x: event.client_x, from_y: event.client_y }
}

pub fn follow(event: PointerEvent, pixels_per_tenth: F64) {
  if not is_dragging(event) { return }
  hole = workshop.grabbed else return
  some(held) = edit @drag else return
  (right, up) = (event.client_x - held.from_x, held.from_y - event.client_y)
  if held.direction == :undecided and right.hypot(up) >= slack {
    held.direction = if right.abs() >= up.abs() { :along } else { :across }
  }

  match held.direction {
    :undecided => {}
    :along => workshop.move_selected(hole.position + steps(right, pixels_per_tenth))
    :across => workshop.resize_selected(hole.radius + steps(up, pixels_per_tenth_of_radius))
  }
}

fn steps(pixels: F64, step: F64) -> Int { (pixels / step).round().to_int_clamped(-9999, 9999) }

pub fn drop(event: PointerEvent) {
  if is_dragging(event) { workshop.settle() }
}

pub fn cancel(event: PointerEvent) {
  if is_dragging(event) { workshop.abandon() }
}

// The button may be let go in another window, where the page would never hear of it.
task drop_when_away {
  loop {
    await Window.wait_for(["blur"])
    workshop.settle()
  }
}
