// Steps and questions that the page tests share.
import test_tabs { BrowserTab, css }

pub const bench = css("#bench")

// Points at the first tube, which is 265.5 mm long and drawn from x = 100 to 980.
pub fn aim_at(tab: BrowserTab, millimeters: F64, above: F64 = 0.0) {
  tab.point_at(bench, 100.0 + millimeters * 880.0 / 265.5, 96.0 - above)
}

pub fn drill_at(tab: BrowserTab, millimeters: F64) {
  aim_at(tab, millimeters)
  tab.pointer_down()
  tab.pointer_up()
}

pub fn hole_notes(tab: BrowserTab) -> List<Text> { tab.texts(css(".hole .note")) }

pub fn charted(tab: BrowserTab) -> List<Text> { tab.texts(css("button.note-card")) }

// Each hole's width, position and note, such as "6.4 mm wide at 218.0 mm, E5 +7¢".
pub fn holes(tab: BrowserTab) -> List<Text> {
  List.filled_by(tab.count(css(".hole")).clamp(0, 7), i => {
    tab.attribute(css(".hole[aria-label='Hole {i + 1}']"), "aria-valuetext") else ""
  })
}

pub fn take_hold_at(tab: BrowserTab, millimeters: F64) {
  aim_at(tab, millimeters)
  tab.pointer_down()
}

// What the tuner shows, which is `silence` if nobody is blowing.
pub fn heard(tab: BrowserTab) -> Text { tab.texts(css(".tuner")).join("") }

pub const silence = "Breath Hold the pad to blow"

// The fingers that are down, such as "xo".
pub fn fingers_down(tab: BrowserTab) -> Text {
  List
    .filled_by(tab.count(css(".hole")).clamp(0, 7), i => {
      if tab.attribute("Cover hole {i + 1}", "aria-pressed") == "true" { "x" } else { "o" }
    })
    .join("")
}
