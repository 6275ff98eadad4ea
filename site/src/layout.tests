import test_tabs { css, open_tab }
import ./steps { bench, hard_part, normal_part }

with test_tabs

test "the page fits each screen, and picking a hole doesn't move the bench" {
  set_time_limit(120s)
  tab = open_tab("/?whistle=2655_1860-32_2180-32")
  tab.resize(each(340, 700, 1000, 1130), 800)
  before = tab.bounding_box(bench)
  tab.press_in("Hole 1", "enter")
  expect tab.is_visible("Plug") and tab.bounding_box(bench) == before
  expect not tab.overflows_horizontally(css(".stage"))
  tab.click("Show the list")
  expect not tab.overflows_horizontally(css("html"))
}

test "on a phone, a plain tube's twelve blanks fit in the row of its one card" {
  tab = open_tab("/")
  tab.resize(390, 800)
  for part in [normal_part, hard_part] {
    expect tab.count(css("{part} .blank")) == 12
    expect tab.bounding_box(css("{part} .cards")).height < 150.0
  }
}
