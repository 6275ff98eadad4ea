// The drags that are going on, of a hole or of the sliders. A drag changes the whistle as it goes,
// and is then settled as one step for Undo, unless it's canceled first.
import ../rules/drag { HoleDrag, Point, SliderDrag }
import ./workshop

pub table Slider | label: Str {
  tube           | "Tube"
  position       | "Position"
  width          | "Width"
}

var hole_drag: HoleDrag? = none
var slider_drags = Slider.all.map(_ => SliderDrag())

pub live is_holding_hole = @hole_drag is not none

pub fn times_canceled(slider: Slider) -> Int { @slider_drags[Int(slider)].times_canceled }

// Whatever the pointers go on to do changes nothing.
pub fn cancel_all() {
  @hole_drag = none
  for edit held in @slider_drags { held.cancel() }
}

// The button may be let go in another window, where the page would never hear of it.
task settle_when_away {
  loop {
    await Window.wait_for(["blur"])
    workshop.settle()
  }
}

fn point_of(event: PointerEvent) -> Point { Point { x: event.client_x, y: event.client_y } }

pub fn press_hole(index: Size, event: PointerEvent) {
  if event.button != 0 { return }
  workshop.select(index)
  @hole_drag = HoleDrag(event.id, point_of(event), workshop.current.holes[index])
}

pub fn follow_hole(event: PointerEvent, pixels_per_tenth: F64) {
  if @hole_drag?.pointer != event.id { return }
  some(held) = edit @hole_drag else return
  change = held.follow(point_of(event), pixels_per_tenth) else return
  match change {
    :move(position) => workshop.move_selected(position)
    :resize(radius) => workshop.resize_selected(radius)
  }
}

pub fn release_hole(event: PointerEvent, is_interrupted: Bool = false) {
  if @hole_drag?.pointer != event.id { return }
  if is_interrupted { workshop.abandon() } else { workshop.settle() }
}

pub fn end_hole_drag() { @hole_drag = none }

pub fn press_slider(slider: Slider, event: PointerEvent) {
  @slider_drags[Int(slider)].press(point_of(event))
}

pub fn follow_slider(slider: Slider, event: PointerEvent) {
  @slider_drags[Int(slider)].follow(point_of(event))
}

// This settles, since a touch that was held back or interrupted ends with no `change`.
pub fn release_slider(slider: Slider, is_interrupted: Bool = false) {
  :keep(held_back) = @slider_drags[Int(slider)].let_go(is_interrupted) else return
  if held_back is some(tenths) { apply(slider, tenths) }
  workshop.settle()
}

pub fn begin_touch(slider: Slider, is_page_gliding: Bool) {
  @slider_drags[Int(slider)].begin_touch(is_page_gliding)
}

pub fn end_touch(slider: Slider) { @slider_drags[Int(slider)].end_touch() }

// Returns false if the value is being held back.
pub fn slide(slider: Slider, tenths: Int) -> Bool {
  counts = @slider_drags[Int(slider)].slide(tenths)
  if counts { apply(slider, tenths) }
  counts
}

fn apply(slider: Slider, tenths: Int) {
  match slider {
    :tube => workshop.cut(tenths)
    :position => workshop.move_selected(tenths)
    :width => workshop.resize_selected(tenths / 2)
  }
}

// A hole's sliders go when it's no longer picked, and so never hear their drags end.
task forget_hole_sliders {
  run while workshop.selected is none

  for slider in [Slider.position, :width] { @slider_drags[Int(slider)] = SliderDrag() }
}
