// Changing a hole or the tube with the keys and the tools.
import test_tabs { css, open_tab }
import ../helpers {
  charted, drill_at, first_hole, hole_notes, holes, open_pattern, open_with_a_hole, picked,
}

with test_tabs

test "the keys move, widen and plug a hole" {
  tab = open_with_a_hole()
  for key in ["left", "left", "shift+right", "up", "up", "down"] { tab.press_in(css(".hole"), key) }

  expect holes(tab)[0].starts_with("6.6 mm wide at 217.1 mm")
  tab.press("delete")
  expect holes(tab).is_empty()
  tab.press("ctrl+z")
  expect holes(tab).size == 1
}

test "the keys act at once on a hole that a click has just drilled" {
  tab = open_with_a_hole()
  for key in ["left", "left", "up"] { tab.press(key) }

  expect holes(tab) == ["6.6 mm wide at 217.0 mm, E5 +15¢"]
  tab.press("delete")
  expect holes(tab).is_empty()
}

test "a hole can be drilled, moved, widened, tuned and plugged with the controls alone" {
  tab = open_tab("/")
  tab.click("Drill a hole")
  tab.type("Position", "2180")
  expect holes(tab) == [first_hole]
  tab.type("Width", "80")
  expect tab.texts(css(".caption")) == ["Tube 265.5 mm", "Position 218.0 mm", "Width 8.0 mm"]
  tab.click("Tune")
  expect holes(tab)[0].ends_with("E5 ±0¢")
  tab.click("Plug")
  expect holes(tab).is_empty() and not tab.is_visible("Plug")
}

test "the tube can be lengthened, but isn't cut through a hole" {
  tab = open_with_a_hole()
  tab.type("Tube", "3000")
  expect charted(tab)[0] == "C5 +7¢ 525.4 Hz"
  tab.type("Tube", "2000")
  expect tab.value("Tube") == "2232"
  tab.click("Undo")
  expect tab.value("Tube") == "3000"
}

test "the button stops at seven holes, and Undo takes each of them back" {
  tab = open_tab("/")
  for _ in 0..7 { tab.click("Drill a hole") }

  expect holes(tab).size == 7 and tab.is_disabled("Drill a hole")
  for _ in 0..7 { tab.click("Undo") }

  expect holes(tab).is_empty() and tab.is_disabled("Undo")
}

test "playing while a plugged hole's neighbor has the focus doesn't pick that one" {
  tab = open_with_a_hole()
  drill_at(tab, 186.0)
  tab.press_in("Hole 1", "delete")
  tab.press("s")
  expect holes(tab) == [first_hole] and not tab.is_visible("Plug")
}

test "Undo keeps a nudged hole picked, and a held Backspace plugs just that one" {
  tab = open_pattern(:tin)
  tab.click(css("#hole-2 .opening"))
  tab.press("right")
  expect holes(tab)[2] == "6.4 mm wide at 155.2 mm, A5 −4¢"
  tab.click("Undo")
  expect holes(tab)[2].starts_with("6.4 mm wide at 154.7 mm") and picked(tab) == "Hole 3"
  tab.focus("Hole 3")
  tab.key_down("backspace")
  for _ in 0..3 { tab.key_repeat("backspace") }

  tab.key_up("backspace")
  expect hole_notes(tab) == ["C♯6", "B5", "G5", "F♯5", "E5"]
  expect tab.texts(css(".hole .cents")) == ["−15¢", "−45¢", "±0¢", "+1¢", "+1¢"]
  tab.click("Undo")
  expect holes(tab).size == 6 and picked(tab) == ""
}
