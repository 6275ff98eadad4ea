// A drag that's canceled leaves the whistle as it was, on the bench and as saved.
import test_tabs { BrowserTab, open_tab }
import ./steps { drill_at, holes, on_bench }

with test_tabs

// Moves the mouse to some share of the way along a slider.
fn point_along(tab: BrowserTab, slider: Str, share: F64) {
  box = tab.bounding_box(slider)
  tab.point_at(slider, box.width * share, box.height / 2.0)
}

fn drag_and_escape(tab: BrowserTab, slider: Str) {
  before = on_bench(tab)
  point_along(tab, slider, 0.35)
  tab.pointer_down()
  point_along(tab, slider, 0.7)
  expect on_bench(tab) != before
  tab.press("escape")
  point_along(tab, slider, 0.85)
  tab.pointer_up()
}

test "after Escape, the rest of a drag of Tube changes nothing" {
  tab = open_tab("/")
  drag_and_escape(tab, "Tube")
  expect tab.value("Tube") == "2655" and tab.is_disabled("Undo")
  tab.reload()
  expect tab.value("Tube") == "2655"
}

test "after Escape, the rest of a drag of Position or Width changes nothing" {
  tab = open_tab("/")
  drill_at(tab, 218.0)
  drag_and_escape(tab, each("Position", "Width"))
  expect holes(tab) == ["6.4 mm wide at 218.0 mm, E5 +7¢"]
  tab.click("Undo")
  expect on_bench(tab) == "2655" and tab.is_disabled("Undo")
}
