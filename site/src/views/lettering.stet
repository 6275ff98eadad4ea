// The drawings shrink with a narrow window, so their labels are magnified to stay readable.
import ./drawing

// The room that's left beside a drawing in a narrow window, in pixels.
const margins = 32

// Seven holes' labels only just fit across the picture at this size.
const greatest_zoom = 2.8

pub var zoom = 1.0

task follow_window {
  loop {
    pixels = max(Window.size().0 - margins, 1)
    @zoom = (drawing.width / F64(pixels)).clamp(1.0, greatest_zoom)
    await Window.wait_for(["resize"])
  }
}

// What's inside has its origin at this point of the picture.
pub view Magnified(x: F64, y: F64, children: view()) {
  <g transform="translate({x} {y}) scale({@zoom})">children()</g>
}
