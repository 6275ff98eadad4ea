// Scrolling the page never changes the whistle.
import test_tabs { BrowserTab, css, open_blank_tab }
import ./steps { choose, holes, listed }

with test_tabs

fn open_on_phone() -> BrowserTab {
  tab = open_blank_tab()
  tab.add_touch_screen()
  tab.resize(390, 800)
  tab.visit("/")
  choose(tab, "A tin whistle in D")
  tab
}

fn scrolled(tab: BrowserTab) -> F64 { -tab.bounding_box(css("main")).y }

// Swipes straight up from some share of the way along a slider, and scrolls back.
fn swipe_up_from(tab: BrowserTab, slider: Str, share: F64) {
  box = tab.bounding_box(slider)
  tab.finger_down(slider, box.width * share, box.height / 2.0)
  tab.finger_move(slider, box.width * share, box.height / 2.0 - 120.0)
  tab.finger_up()
  expect scrolled(tab) > 50.0
  tab.scroll_by(css("html"), 0.0, -9999.0)
}

test "a scroll that starts on Tube leaves the tube, Undo, Redo and what's saved" {
  tab = open_on_phone()
  tab.click("Lower")
  swipe_up_from(tab, "Tube", 0.95)
  expect tab.value("Tube") == "2820"
  tab.click("Undo")
  expect tab.value("Tube") == "2646"
  swipe_up_from(tab, "Tube", 0.95)
  tab.click("Redo")
  expect tab.value("Tube") == "2820"
  tab.reload()
  expect tab.value("Tube") == "2820"
}

test "a scroll that starts on Position or Width leaves the hole" {
  tab = open_on_phone()
  tab.click("Lower")
  tab.press_in("Hole 3", "enter")
  swipe_up_from(tab, "Position", 0.95)
  swipe_up_from(tab, "Width", 0.05)
  expect holes(tab)[2].starts_with("6.4 mm wide at 166.2 mm")
  tab.reload()
  expect holes(tab)[2].starts_with("6.4 mm wide at 166.2 mm")
}

test "a scroll doesn't make a pattern yours, but a tap or an interrupted drag is saved" {
  tab = open_on_phone()
  swipe_up_from(tab, "Tube", 0.95)
  choose(tab, "A plain tube")
  expect listed(tab).is_empty()

  box = tab.bounding_box("Tube")
  tab.finger_down("Tube", box.width * 0.95, box.height / 2.0)
  tab.finger_up()
  tapped = steps.shown_whistle(tab).length
  tab.reload()
  expect tapped > 3800 and tab.value("Tube") == "{tapped}"

  tab.finger_down("Tube", box.width * 0.95, box.height / 2.0)
  tab.finger_move("Tube", box.width / 2.0, box.height / 2.0)
  tab.cancel_touch()
  dragged = steps.shown_whistle(tab).length
  tab.reload()
  expect 2950 < dragged < 3050 and tab.value("Tube") == "{dragged}"
}
