const start = Point { x: 100.0, y: 100.0 }

fn offset(right: F64, up: F64) -> Point { Point { x: start.x + right, y: start.y - up } }

// What each move asks of a hole, on a tube that's drawn at half a pixel to the tenth.
fn hole_changes(moves: [(F64, F64)]) -> List<HoleChange?> {
  var drag = HoleDrag(1, start, Hole { position: 1500, radius: 30 })
  var changes = List<HoleChange?>()
  for (right, up) in moves { changes.push(drag.follow(offset(right, up), 0.5)) }

  changes
}

test "a hole stays put for four pixels, and then keeps to the way that its drag began" {
  expect hole_changes([(3.9, 0.0), (4.0, 0.0), (-1.0, 40.0)]) == [none, :move(1508), :move(1498)]
  expect hole_changes([(0.0, 4.0), (90.0, -8.0)]) == [:resize(31), :resize(28)]
  expect hole_changes([(3.0, 3.0)]) == [:move(1506)]
}

// A finger lands where the slider's value is 3000, and then moves.
fn touched(moves: [(F64, F64)], is_page_gliding: Bool = false) -> SliderDrag {
  var drag = SliderDrag()
  drag.press(start)
  drag.begin_touch(is_page_gliding)
  expect not drag.slide(3000)
  for (right, up) in moves { drag.follow(offset(right, up)) }

  drag
}

test "a mouse's values count at once" {
  var drag = SliderDrag()
  drag.press(start)
  drag.follow(offset(0.0, 50.0))
  expect drag.slide(3000)
  expect drag.let_go(each(false, true)) == :keep(none)
}

test "a tap counts when it's lifted, even if it slipped a little, but not if it's interrupted" {
  slip = each((0.0, 0.0), (3.9, 0.0), (-14.0, 15.0))
  var lifted = touched([slip]), interrupted = touched([slip])
  expect lifted.let_go(false) == :keep(3000)
  expect interrupted.let_go(true) == :ignore
}

test "a drag along the slider counts, however it ends and wherever it goes on to" {
  (along, is_interrupted) = (each((4.0, 0.0), (-20.0, 20.0)), each(false, true))
  var short = touched([along]), long = touched([along])
  expect short.let_go(is_interrupted) == :keep(3000)
  expect long.slide(3100)
  long.follow(offset(0.0, 90.0))
  expect long.slide(3200)
  expect long.let_go(is_interrupted) == :keep(none)
}

test "a scroll counts for nothing until the finger has gone, even if it began with a wobble" {
  var drag = touched([(5.0, 0.0), each((0.0, 15.1), (30.0, -60.0))])
  expect drag.let_go(each(false, true)) == :ignore
  expect not drag.slide(3100)
  drag.end_touch()
  expect drag.slide(3200)
}

test "a finger that stops a gliding page counts for nothing, even if it drags" {
  var drag = touched([(each(0.0, 50.0), 0.0)], is_page_gliding: true)
  expect not drag.slide(3100)
  expect drag.let_go(each(false, true)) == :ignore
}

test "canceling drops what's held back, and is counted only while the slider is held" {
  var drag = touched([])
  for _ in 0..2 { drag.cancel() }

  expect drag.times_canceled == 1
  expect drag.let_go(false) == :keep(none)
}
