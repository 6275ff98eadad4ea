// Dragging a hole moves it or widens it, as one step for Undo.
import test_tabs
import ../helpers {
  aim_at, bench, charted, drill_at, first_hole, holes, open_with_a_hole, take_hold_at,
}

with test_tabs

test "the chart follows a hole while it's dragged, and the whole drag is one step to undo" {
  tab = open_with_a_hole()
  take_hold_at(tab, 218.0)
  aim_at(tab, 200.0)
  aim_at(tab, 186.0)
  expect charted(tab) == ["D5 −1¢ 587.0 Hz", "F♯5 +2¢ 740.8 Hz"]
  tab.pointer_up()
  expect holes(tab) == ["6.4 mm wide at 186.0 mm, F♯5 +2¢"]
  tab.click("Undo")
  expect holes(tab) == [first_hole]
  tab.press("ctrl+shift+z")
  expect holes(tab) == ["6.4 mm wide at 186.0 mm, F♯5 +2¢"] and tab.is_disabled("Redo")
}

test "dragging upward widens a hole without moving it, and sharpens its note" {
  tab = open_with_a_hole()
  take_hold_at(tab, 218.0)
  aim_at(tab, 218.0, above: 10.0)
  aim_at(tab, 200.0, above: 110.0)
  tab.pointer_up()
  expect holes(tab) == ["11.0 mm wide at 218.0 mm, F5 −48¢"]
}

test "a dragged hole stops at its neighbor, and letting go there drills nothing" {
  tab = open_with_a_hole()
  drill_at(tab, 150.0)
  take_hold_at(tab, 150.0)
  aim_at(tab, 250.0)
  tab.pointer_up()
  expect holes(tab).map(hole => hole.cut(',').0)
    == ["6.4 mm wide at 209.6 mm", "6.4 mm wide at 218.0 mm"]
}

test "Escape or Undo in the middle of a drag puts the hole back, and ends the drag" {
  tab = open_with_a_hole()
  take_hold_at(tab, 218.0)
  aim_at(tab, 150.0)
  tab.press(each("escape", "ctrl+z"))
  aim_at(tab, 120.0)
  tab.pointer_up()
  expect holes(tab) == [first_hole]
}

test "a touch that's interrupted puts the hole back" {
  tab = open_with_a_hole()
  tab.finger_down(bench, 822.0, 96.0)
  tab.finger_move(bench, 600.0, 96.0)
  expect holes(tab) != [first_hole]
  tab.cancel_touch()
  expect holes(tab) == [first_hole]
}

test "leaving the window ends a drag where it is" {
  tab = open_with_a_hole()
  take_hold_at(tab, 218.0)
  aim_at(tab, 186.0)
  tab.hide()
  tab.show()
  aim_at(tab, 120.0)
  expect holes(tab) == ["6.4 mm wide at 186.0 mm, F♯5 +2¢"]
}
