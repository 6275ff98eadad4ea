// Space ticks a checkbox, and blows everywhere else.
import test_tabs { BrowserTab, css }
import ./steps { heard, open_pattern, silence, tab_to }

with test_tabs

fn open_list() -> BrowserTab {
  tab = open_pattern(:tin)
  tab.click("Show the list")
  tab
}

fn checkbox(label: Str) -> Text { css("[type=checkbox][aria-label='{label}']") }

test "the keyboard alone sets and clears each filter, in silence" {
  set_time_limit(120s)
  (filter, choice, rows) = each(("Note", "A5", 8), ("Kind", "Plain", 7), ("Charted", "Yes", 10))
  tab = open_list()
  tab_to(tab, "Filter by {filter}")
  tab.press("enter")
  tab_to(tab, checkbox(choice))
  for is_ticked in [true, false] {
    tab.key_down("space")
    expect heard(tab) == silence
    tab.key_up("space")
    expect tab.is_checked(checkbox(choice)) == is_ticked
    if is_ticked { expect tab.count(css("tbody tr")) == rows }
  }

  expect tab.has_text(css(".listing"), "1–25 of 64")
  tab_to(tab, "Hide the list", keys: "shift+tab")
  tab.key_down("space")
  expect heard(tab).starts_with("C♯6")
}
