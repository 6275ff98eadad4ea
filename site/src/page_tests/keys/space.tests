// Space ticks a checkbox, and blows everywhere else.
import test_tabs { BrowserTab, css, wait }
import ../helpers { checkbox, fingers_down, heard, open_pattern, silence, tab_to }

with test_tabs

fn open_list() -> BrowserTab {
  tab = open_pattern(:tin)
  tab.click("Show the list")
  tab
}

test "the keyboard alone sets and clears each filter, in silence" {
  set_time_limit(120s)
  (filter, choice, rows) = each(("Note", "A5", 8), ("Kind", "Plain", 7), ("Charted", "Yes", 10))
  tab = open_list()
  tab_to(tab, "Filter by {filter}")
  tab.press("enter")
  tab_to(tab, checkbox(choice))
  for is_ticked in [true, false] {
    tab.key_down("space")
    expect heard(tab) == silence
    tab.key_up("space")
    expect tab.is_checked(checkbox(choice)) == is_ticked
    if is_ticked { expect tab.count(css("tbody tr")) == rows }
  }

  expect tab.has_text(css(".listing"), "1–25 of 64")
  tab_to(tab, "Hide the list", keys: "shift+tab")
  tab.key_down("space")
  expect heard(tab).starts_with("C♯6")
}

fn ticked_count(tab: BrowserTab) -> Int { tab.count(css("[type=checkbox]:checked")) }

test "on each control, Space either ticks it or blows, and stops blowing on the next control" {
  set_time_limit(5m)
  tab = open_pattern(:tabor)
  tab.press_in("Hole 1", "enter")
  for button in ["Show the list", "Filter by Kind"] { tab.click(button) }

  wait(1s)
  tab.focus("Start from")
  var checkboxes = 0
  while not tab.is_focused("Rows per page") {
    if tab.count(css("[type=checkbox]:focus")) == 1 {
      checkboxes += 1
      tab.key_down("space")
      tab.key_repeat("space")
      expect heard(tab) == silence
      tab.key_up("space")
      expect ticked_count(tab) == 1
      tab.press("shift+space")
      tab.press("tab")
    } else {
      tab.key_down("space")
      expect heard(tab) != silence
      tab.press("tab")
      tab.key_repeat("space")
      tab.key_up("space")
    }

    expect heard(tab) == silence and ticked_count(tab) == 0
  }

  expect checkboxes == 2
}

test "letting go of Space while a select is open stops the breath" {
  tab = open_list()
  tab.key_down("space")
  tab.click("Rows per page")
  tab.key_up("space")
  expect heard(tab) == silence
}

test "no key is left down by one of the browser's own menus, however it's opened" {
  set_time_limit(120s)
  tab = open_list()
  for way in ["click", "enter", "alt+down", "space", "right click"] {
    tab.focus("Hide the list")
    held = if way == "space" { ["s"][..] } else { ["s", "space"][..] }
    for key in held { tab.key_down(key) }

    expect fingers_down(tab) == "xooooo"
    match way {
      "click" => tab.click("Rows per page")
      "right click" => tab.right_click(css(".catalog h2"))
      else => tab.press_in("Rows per page", way)
    }

    // The page won't hear the keys go up, so it has to have let go of them by now.
    expect heard(tab) == silence and fingers_down(tab) == "oooooo"
    for key in held { tab.key_up(key) }

    tab.press("escape")
    tab.focus("Hide the list")
    tab.key_down("d")
    expect fingers_down(tab) == "oxoooo"
    tab.key_up("d")
  }
}
