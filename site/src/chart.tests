import test_tabs { BrowserTab, css, open_tab }
import ./steps { charted, drill_at }

with test_tabs

fn tally(tab: BrowserTab) -> Text { tab.texts(css(".tally")).join("") }

test "a plain tube has one note, and the rest of its octave is blank" {
  tab = open_tab("/")
  expect charted(tab) == ["D5 ±0¢ 587.3 Hz"]
  expect tab.count(css(".note-card.blank")) == 12
  expect tally(tab) == "1 fingering tried · 1 note found · 0 odd"
}

test "a new hole adds its note, unless that's not close enough" {
  tab = open_tab("/")
  drill_at(tab, 215.5)
  expect charted(tab) == ["D5 −1¢ 587.0 Hz", "E5 +21¢ 667.3 Hz"]
  expect tab.attribute(css(".cards li:nth-child(3) line.best"), "x1") == "21"
  expect tab.count(css(".cards li:nth-child(1) .dot.covered")) == 1
  expect tab.count(css(".cards li:nth-child(3) .dot.covered")) == 0
  tab.click("±10¢")
  expect charted(tab) == ["D5 −1¢ 587.0 Hz"]
  expect tally(tab) == "2 fingerings tried · 1 note found · 0 odd"
  expect tab.count(css(".blank .ticks line")) == 1
}

test "with seven holes, each of the 128 fingerings has one tick" {
  tab = open_tab("/")
  for i in 0..7 { drill_at(tab, 80.0 + 25.0 * F64(i)) }

  expect tab.count(css(".ticks line")) == 128
}
