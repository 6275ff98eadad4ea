// Scrolling the page never changes the whistle.
import random
import test_tabs { BrowserTab, css }
import ../helpers {
  choose, holes, listed, marked_note, on_bench, open_for, play, shown_whistle, slider_values,
  storage,
}

with test_tabs

fn open_on_phone() -> BrowserTab {
  tab = open_for(:finger, "/", screen: (390, 800))
  choose(tab, "A tin whistle in D")
  tab
}

fn scrolled(tab: BrowserTab) -> F64 { -tab.bounding_box(css("main")).y }

// Swipes straight up from some share of the way along a slider, and scrolls back.
fn swipe_up_from(tab: BrowserTab, slider: Str, share: F64) {
  box = tab.bounding_box(slider)
  tab.finger_down(slider, box.width * share, box.height / 2.0)
  tab.finger_move(slider, box.width * share, box.height / 2.0 - 120.0)
  tab.finger_up()
  expect scrolled(tab) > 50.0
  tab.scroll_by(css("html"), 0.0, -9999.0)
}

test "a scroll that starts on Tube leaves the tube, Undo, Redo and what's saved" {
  tab = open_on_phone()
  tab.click("Lower")
  swipe_up_from(tab, "Tube", 0.95)
  expect tab.value("Tube") == "2820"
  tab.click("Undo")
  expect tab.value("Tube") == "2646"
  swipe_up_from(tab, "Tube", 0.95)
  tab.click("Redo")
  expect tab.value("Tube") == "2820"
  tab.reload()
  expect tab.value("Tube") == "2820"
}

test "a scroll that starts on Position or Width leaves the hole" {
  tab = open_on_phone()
  tab.click("Lower")
  tab.press_in("Hole 3", "enter")
  swipe_up_from(tab, "Position", 0.95)
  swipe_up_from(tab, "Width", 0.05)
  expect holes(tab)[2].starts_with("6.4 mm wide at 166.2 mm")
  tab.reload()
  expect holes(tab)[2].starts_with("6.4 mm wide at 166.2 mm")
}

test "a scroll doesn't make a pattern yours, but a tap or an interrupted drag is saved" {
  tab = open_on_phone()
  swipe_up_from(tab, "Tube", 0.95)
  choose(tab, "A plain tube")
  expect listed(tab).is_empty()

  box = tab.bounding_box("Tube")
  tab.finger_down("Tube", box.width * 0.95, box.height / 2.0)
  tab.finger_up()
  tapped = shown_whistle(tab).length
  tab.reload()
  expect tapped > 3800 and tab.value("Tube") == "{tapped}"

  tab.finger_down("Tube", box.width * 0.95, box.height / 2.0)
  tab.finger_move("Tube", box.width / 2.0, box.height / 2.0)
  tab.cancel_touch()
  dragged = shown_whistle(tab).length
  tab.reload()
  expect 2950 < dragged < 3050 and tab.value("Tube") == "{dragged}"
}

// The stage has the whistle, the sliders' figures, the tuner and the sheet's mark.
fn stage_and_storage(tab: BrowserTab) -> (List<Text>, List<Text>, List<(Text, Text?)>) {
  (tab.texts(css(".stage")), slider_values(tab), storage(tab))
}

// The bench, the finger keys and the pad keep a touch for themselves, and never scroll.
const scroll_starts = css(".masthead .actions > button, .tools label, .tools button, #cutaway")

test "a scroll from any control, at any slant, changes nothing at any moment" {
  set_time_limit(5m)
  var rng = random.new(each(1, 2))
  tab = open_on_phone()
  pattern = on_bench(tab)
  tab.click("Lower")
  tab.click("Lower")
  lowest = on_bench(tab)
  tab.click("Undo")
  tab.press_in("Hole {1 + rng.below(6)}", "enter")
  tab.click("Learn it: Hot Cross Buns")
  play(tab, "xxxxoo", 300ms)
  tab.scroll_by(css("html"), 0.0, -9999.0)
  before = stage_and_storage(tab)

  page = css("main")
  for box in tab.bounding_boxes(scroll_starts)
      + tab.bounding_boxes(css("input")).flat_map(it => [it, it, it]) {
    (x, y) = (box.x + box.width * rng.float(), box.y + box.height * rng.float())
    tab.finger_down(page, x, y)
    expect stage_and_storage(tab) == before

    // A finger may wobble before it sets off, and curve once the page is moving.
    tab.finger_move(page, x + 10.0 * rng.float() - 5.0, y)
    tab.finger_move(page, x + 60.0 * rng.float() - 30.0, y - 60.0)
    tab.finger_move(page, 390.0 * rng.float(), y)
    expect scrolled(tab) > 0.0 and stage_and_storage(tab) == before
    if rng.below(3) == 0 { tab.cancel_touch() } else { tab.finger_up() }
    expect stage_and_storage(tab) == before
    tab.scroll_by(css("html"), 0.0, -9999.0)
  }

  // Any change, even one that was taken back, would have started the sheet again.
  expect marked_note(tab) == 2
  tab.click("Redo")
  expect on_bench(tab) == lowest
  for _ in 0..2 { tab.click("Undo") }

  expect on_bench(tab) == pattern
}

test "a second finger that lands on a slider, before or during a scroll, changes nothing" {
  tab = open_on_phone()
  (page, box) = (css("main"), tab.bounding_box("Tube"))
  before = (on_bench(tab), storage(tab))
  (x, y) = (box.x + box.width * 0.9, box.y + box.height / 2.0)
  tab.finger_down(page, 2.0, 400.0)
  if each(true, false) {
    tab.finger_move(page, 2.0, 350.0)
    expect scrolled(tab) > 0.0
  }

  tab.finger_down(page, x, y, finger: 2)
  tab.finger_move(page, x, y - 40.0, finger: 2)
  for finger in [1, 2] { tab.finger_up(finger: finger) }

  expect (on_bench(tab), storage(tab)) == before
}

test "Escape cancels a finger that's resting on a slider, and the next tap works" {
  tab = open_on_phone()
  box = tab.bounding_box("Tube")
  (x, y) = (box.width * 0.95, box.height / 2.0)
  tab.finger_down("Tube", x, y)
  expect tab.value("Tube") == "2646"
  tab.press("escape")
  tab.finger_up()
  expect tab.value("Tube") == "2646"

  // The only step for Undo is the one that brought the tin whistle.
  tab.click("Undo")
  expect on_bench(tab) == "2655" and tab.is_disabled("Undo")
  tab.click("Redo")
  tab.finger_down("Tube", x, y)
  tab.finger_up()
  expect shown_whistle(tab).length > 3800
}
