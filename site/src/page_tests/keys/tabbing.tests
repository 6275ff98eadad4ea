// What someone can do who has only a keyboard, and so has to Tab past other things to get anywhere.
import test_tabs { css, open_tab, wait }
import ../../rules/blueprint { Pattern }
import ../helpers { hole_notes, on_bench, open_pattern, open_with_a_hole, tab_to }

with test_tabs

test "Plug fills the hole that was picked, after Shift+Tab has gone past the others" {
  tab = open_pattern(:tin)
  tab_to(tab, "Hole 3")
  tab.press("enter")
  tab_to(tab, "Plug", keys: "shift+tab")
  tab.press("enter")
  expect hole_notes(tab) == ["C♯6", "B5", "G5", "F♯5", "E5"]
}

test "Drill a hole keeps the focus, so Enter drills another" {
  tab = open_tab("/")
  tab.click("Drill a hole")
  tab.press("enter")
  expect hole_notes(tab).size == 2 and tab.is_focused("Drill a hole")
}

test "moving the focus through the page, either way, changes nothing on it" {
  set_time_limit(3m)
  tab = open_pattern(:tin)
  tab.press_in("Hole {each(1, 4, 6)}", "enter")
  wait(1s)
  tab.click("Keep blowing")
  before = tab.texts(css(".stage"))
  for (keys, end) in [("shift+tab", "Start from"), ("tab", "Show the list")] {
    always(() => tab.texts(css(".stage")) == before, () => tab_to(tab, end, keys: keys))
  }
}

test "the arrow keys and Enter pick each ready-made whistle from Start from" {
  set_time_limit(120s)
  tab = open_with_a_hole()
  for row, pattern in Pattern.all {
    tab.press_in("Start from", "enter")
    for _ in 0..row { tab.press("down") }

    tab.press("enter")
    expect on_bench(tab) == pattern.text
  }
}
