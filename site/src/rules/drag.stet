// What a pointer means by dragging a hole or a slider. Distances are in pixels.
import ./whistle { Hole }

pub data Point { x: F64, y: F64 }

// The pointer has to go this far before it's dragging anything.
const slack = 4.0

// A tap on a slider may slip this far up or down before it's a scroll.
const scroll_slack = 15.0

const pixels_per_tenth_of_radius = 4.0

// A drag moves a hole if it begins sideways, and resizes it if it begins upward or downward.
type Axis = undecided | sideways | upright
pub type HoleChange = move(position: Int) | resize(radius: Int)

// `hole` is as it was when the pointer took hold of it.
pub type HoleDrag { pub readonly pointer: Int, from: Point, hole: Hole, axis: Axis }

pub fn HoleDrag.new(pointer: Int, from: Point, hole: Hole) -> HoleDrag {
  HoleDrag { pointer, from, hole, axis: :undecided }
}

pub fn HoleDrag.follow(edit self, to: Point, pixels_per_tenth: F64) -> HoleChange? {
  (right, up) = (to.x - @from.x, @from.y - to.y)
  if @axis == :undecided and right.hypot(up) >= slack {
    @axis = if right.abs() >= up.abs() { :sideways } else { :upright }
  }

  match @axis {
    :undecided => none
    :sideways => :move(@hole.position + in_tenths(right, pixels_per_tenth))
    :upright => :resize(@hole.radius + in_tenths(up, pixels_per_tenth_of_radius))
  }
}

fn in_tenths(pixels: F64, pixels_per_tenth: F64) -> Int {
  (pixels / pixels_per_tenth).round().to_int_clamped(-9999, 9999)
}

// What a touch looks like so far. A brake lands on a page that's still gliding, to stop it.
type Gesture = tap | drag | scroll | brake

// A browser moves a slider as soon as a finger lands on it, even if the finger goes on to scroll.
// So that value is held back until the touch has turned out to be a tap, or a drag along the
// slider.
data Touch { gesture: Gesture, held_back: Int? = none }

// Letting go keeps what a mouse, a tap or a drag did, along with any value that's still held back.
pub type Release = keep(held_back: Int?) | ignore

// `touch` is there while a finger's values are being held back. It outlasts `is_held`, since a
// browser that starts to scroll cancels the pointer while the finger is still down.
pub type SliderDrag { is_held: Bool, from: Point, touch: Touch?, pub readonly times_canceled: Int }

pub fn SliderDrag.new() -> SliderDrag {
  SliderDrag { is_held: false, from: Point { x: 0.0, y: 0.0 }, touch: none, times_canceled: 0 }
}

pub fn SliderDrag.press(edit self, at: Point) { (@is_held, @from) = (true, at) }

pub fn SliderDrag.begin_touch(edit self, is_page_gliding: Bool) {
  @touch = Touch { gesture: if is_page_gliding { :brake } else { :tap } }
}

pub fn SliderDrag.end_touch(edit self) { @touch = none }

pub fn SliderDrag.follow(edit self, to: Point) {
  some(touch) = edit @touch else return
  (along, across) = ((to.x - @from.x).abs(), (to.y - @from.y).abs())
  touch.gesture = match touch.gesture {
    :brake => :brake
    _ if along >= max(across, slack) => :drag
    _ if across > scroll_slack => :scroll
    else => :tap
  }
}

// Returns whether the value that the browser has moved the slider to counts yet. Once one does, the
// rest of the drag's do too.
pub fn SliderDrag.slide(edit self, value: Int) -> Bool {
  if edit @touch is some(touch) and touch.gesture != :drag {
    touch.held_back = value
    return false
  }

  @touch = none
  true
}

// A tap has to be lifted to count, but a drag counts even if the browser interrupts it.
pub fn SliderDrag.let_go(edit self, is_interrupted: Bool) -> Release {
  @is_held = false
  match @touch?.gesture {
    some(:scroll | :brake) => :ignore
    some(:tap) if is_interrupted => :ignore
    else => :keep(@touch.take()?.held_back)
  }
}

pub fn SliderDrag.cancel(edit self) {
  if @is_held { @times_canceled += 1 }
  (@is_held, @touch) = (false, none)
}
