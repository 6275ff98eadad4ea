import test_tabs { BrowserTab, css, open_tab }
import ../helpers {
  aim_at, bench, charted, drill_at, hole_notes, holes, open_pattern, picked, take_hold_at,
}

with test_tabs

const first_hole = "6.4 mm wide at 218.0 mm, E5 +7¢"

fn open_with_a_hole() -> BrowserTab {
  tab = open_tab("/")
  drill_at(tab, 218.0)
  tab
}

test "the chart follows a hole while it's dragged, and the whole drag is one step to undo" {
  tab = open_with_a_hole()
  take_hold_at(tab, 218.0)
  aim_at(tab, 200.0)
  aim_at(tab, 186.0)
  expect charted(tab) == ["D5 −1¢ 587.0 Hz", "F♯5 +2¢ 740.8 Hz"]
  tab.pointer_up()
  expect holes(tab) == ["6.4 mm wide at 186.0 mm, F♯5 +2¢"]
  tab.click("Undo")
  expect holes(tab) == [first_hole]
  tab.press("ctrl+shift+z")
  expect holes(tab) == ["6.4 mm wide at 186.0 mm, F♯5 +2¢"] and tab.is_disabled("Redo")
}

test "dragging upward widens a hole without moving it, and sharpens its note" {
  tab = open_with_a_hole()
  take_hold_at(tab, 218.0)
  aim_at(tab, 218.0, above: 10.0)
  aim_at(tab, 200.0, above: 110.0)
  tab.pointer_up()
  expect holes(tab) == ["11.0 mm wide at 218.0 mm, F5 −48¢"]
}

test "a dragged hole stops at its neighbor, and letting go there drills nothing" {
  tab = open_with_a_hole()
  drill_at(tab, 150.0)
  take_hold_at(tab, 150.0)
  aim_at(tab, 250.0)
  tab.pointer_up()
  expect holes(tab).map(hole => hole.cut(',').0)
    == ["6.4 mm wide at 209.6 mm", "6.4 mm wide at 218.0 mm"]
}

test "Escape or Undo in the middle of a drag puts the hole back, and ends the drag" {
  tab = open_with_a_hole()
  take_hold_at(tab, 218.0)
  aim_at(tab, 150.0)
  tab.press(each("escape", "ctrl+z"))
  aim_at(tab, 120.0)
  tab.pointer_up()
  expect holes(tab) == [first_hole]
}

test "a touch that's interrupted puts the hole back" {
  tab = open_with_a_hole()
  tab.finger_down(bench, 822.0, 96.0)
  tab.finger_move(bench, 600.0, 96.0)
  expect holes(tab) != [first_hole]
  tab.cancel_touch()
  expect holes(tab) == [first_hole]
}

test "the keys move, widen and plug a hole" {
  tab = open_with_a_hole()
  for key in ["left", "left", "shift+right", "up", "up", "down"] { tab.press_in(css(".hole"), key) }

  expect holes(tab)[0].starts_with("6.6 mm wide at 217.1 mm")
  tab.press("delete")
  expect holes(tab).is_empty()
  tab.press("ctrl+z")
  expect holes(tab).size == 1
}

test "the keys act at once on a hole that a click has just drilled" {
  tab = open_with_a_hole()
  for key in ["left", "left", "up"] { tab.press(key) }

  expect holes(tab) == ["6.6 mm wide at 217.0 mm, E5 +15¢"]
  tab.press("delete")
  expect holes(tab).is_empty()
}

test "a hole can be drilled, moved, widened, tuned and plugged with the controls alone" {
  tab = open_tab("/")
  tab.click("Drill a hole")
  tab.type("Position", "2180")
  expect holes(tab) == [first_hole]
  tab.type("Width", "80")
  expect tab.texts(css(".caption")) == ["Tube 265.5 mm", "Position 218.0 mm", "Width 8.0 mm"]
  tab.click("Tune")
  expect holes(tab)[0].ends_with("E5 ±0¢")
  tab.click("Plug")
  expect holes(tab).is_empty() and not tab.is_visible("Plug")
}

test "the tube can be lengthened, but isn't cut through a hole" {
  tab = open_with_a_hole()
  tab.type("Tube", "3000")
  expect charted(tab)[0] == "C5 +7¢ 525.4 Hz"
  tab.type("Tube", "2000")
  expect tab.value("Tube") == "2232"
  tab.click("Undo")
  expect tab.value("Tube") == "3000"
}

test "the button stops at seven holes, and Undo takes each of them back" {
  tab = open_tab("/")
  for _ in 0..7 { tab.click("Drill a hole") }

  expect holes(tab).size == 7 and tab.is_disabled("Drill a hole")
  for _ in 0..7 { tab.click("Undo") }

  expect holes(tab).is_empty() and tab.is_disabled("Undo")
}

test "leaving the window ends a drag where it is" {
  tab = open_with_a_hole()
  take_hold_at(tab, 218.0)
  aim_at(tab, 186.0)
  tab.hide()
  tab.show()
  aim_at(tab, 120.0)
  expect holes(tab) == ["6.4 mm wide at 186.0 mm, F♯5 +2¢"]
}

test "playing while a plugged hole's neighbor has the focus doesn't pick that one" {
  tab = open_with_a_hole()
  drill_at(tab, 186.0)
  tab.press_in("Hole 1", "delete")
  tab.press("s")
  expect holes(tab) == [first_hole] and not tab.is_visible("Plug")
}

test "Undo keeps a nudged hole picked, and a held Backspace plugs just that one" {
  tab = open_pattern(:tin)
  tab.click(css("#hole-2 .opening"))
  tab.press("right")
  expect holes(tab)[2] == "6.4 mm wide at 155.2 mm, A5 −4¢"
  tab.click("Undo")
  expect holes(tab)[2].starts_with("6.4 mm wide at 154.7 mm") and picked(tab) == "Hole 3"
  tab.focus("Hole 3")
  tab.key_down("backspace")
  for _ in 0..3 { tab.key_repeat("backspace") }

  tab.key_up("backspace")
  expect hole_notes(tab) == ["C♯6", "B5", "G5", "F♯5", "E5"]
  expect tab.texts(css(".hole .cents")) == ["−15¢", "−45¢", "±0¢", "+1¢", "+1¢"]
  tab.click("Undo")
  expect holes(tab).size == 6 and picked(tab) == ""
}
