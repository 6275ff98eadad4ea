// A press on the bench takes hold of the hole that it's on.
import test_tabs { BrowserTab, css, open_blank_tab }
import ./steps { bench }

with test_tabs

fn open_on_touch_screen(blueprint: Str) -> BrowserTab {
  tab = open_blank_tab()
  tab.add_touch_screen()
  tab.visit("/?whistle={blueprint}")
  tab
}

fn touch(tab: BrowserTab, x: F64) {
  tab.finger_down(bench, x, 96.0)
  tab.finger_up()
}

fn picked(tab: BrowserTab) -> Text { tab.texts(css(".selection strong")).join("") }

test "a finger on the middle of a hole picks it, and not the next one" {
  // This tube is 220 mm long and is drawn 880 wide from x = 100, so a millimeter is 4.
  tab = open_on_touch_screen("2200_1500-20_1560-20")
  touch(tab, 700.0)
  expect picked(tab) == "Hole 1"
}
