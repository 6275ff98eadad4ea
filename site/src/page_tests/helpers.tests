// Steps and questions that the page tests share.
import test_tabs { BrowserTab, css, open_tab, role, wait }
import ../rules/blueprint { Pattern }
import ../rules/samples { drilled }
import ../rules/whistle { Whistle }

pub const bench = css("#bench")
pub const breath_pad = css("#breath")

// Points at the first tube, which is 265.5 mm long and drawn from x = 100 to 980.
pub fn aim_at(tab: BrowserTab, millimeters: F64, above: F64 = 0.0) {
  tab.point_at(bench, 100.0 + millimeters * 880.0 / 265.5, 96.0 - above)
}

pub fn drill_at(tab: BrowserTab, millimeters: F64) {
  aim_at(tab, millimeters)
  tab.pointer_down()
  tab.pointer_up()
}

pub fn hole_notes(tab: BrowserTab) -> List<Text> { tab.texts(css(".hole .note")) }

pub fn picked(tab: BrowserTab) -> Text { tab.texts(css(".selection strong")).join("") }

// The selectors for the two parts of the chart.
pub const normal_part = "#blown-normally"
pub const hard_part = "#blown-hard"

pub fn charted(tab: BrowserTab, part: Str = normal_part) -> List<Text> {
  tab.texts(css("{part} > ol > li > button.note-card"))
}

pub fn card_for(note: Str, part: Str = normal_part) -> Text {
  css("{part} > ol > li > button.note-card", showing: note)
}

pub fn tally(tab: BrowserTab, part: Str = normal_part) -> Text {
  tab.texts(css("{part} .tally")).join("")
}

pub fn checkbox(label: Str) -> Text { css("[type=checkbox][aria-label='{label}']") }

pub fn open_pattern(pattern: Pattern) -> BrowserTab { open_tab("/?whistle={pattern.text}") }

pub const first_hole = "6.4 mm wide at 218.0 mm, E5 +7¢"

// Its one hole is `first_hole`.
pub fn open_with_a_hole() -> BrowserTab {
  tab = open_tab("/")
  drill_at(tab, 218.0)
  tab
}

pub fn open_with_two_holes() -> BrowserTab {
  tab = open_tab("/")
  drill_at(tab, 218.0)
  drill_at(tab, 186.0)
  wait(2s)
  tab
}

pub fn move_hole(tab: BrowserTab, number: Int, position: Int) {
  tab.press_in("Hole {number}", "enter")
  tab.type("Position", "{position}")
}

// Each hole's width, position and note, such as "6.4 mm wide at 218.0 mm, E5 +7¢".
pub fn holes(tab: BrowserTab) -> List<Text> {
  List.filled_by(tab.count(css(".hole")).clamp(0, 7), i => {
    tab.attribute(css(".hole[aria-label='Hole {i + 1}']"), "aria-valuetext") else ""
  })
}

pub fn take_hold_at(tab: BrowserTab, millimeters: F64) {
  aim_at(tab, millimeters)
  tab.pointer_down()
}

// What the tuner shows, which is `silence` if nobody is blowing.
pub fn heard(tab: BrowserTab) -> Text { tab.texts(css(".tuner")).join("") }

pub const silence = "Breath Hold the pad to blow"

// The fingers that are down, such as "xo".
pub fn fingers_down(tab: BrowserTab) -> Text {
  List
    .filled_by(tab.count(css(".hole")).clamp(0, 7), i => {
      if tab.attribute("Cover hole {i + 1}", "aria-pressed") == "true" { "x" } else { "o" }
    })
    .join("")
}

// Drilling the holes afresh also fails the test if any of them overlap.
pub fn shown_whistle(tab: BrowserTab) -> Whistle {
  measured = holes(tab).map(hole => {
    words = hole.words().list()
    (tenths(words[4]), tenths(words[0]) / 2)
  })

  drilled(tab.value("Tube").to_int() else panic("it's a number"), measured)
}

fn tenths(millimeters: Str) -> Int {
  millimeters.replace(".", "").to_int() else panic("it's a number")
}

pub fn on_bench(tab: BrowserTab) -> Text { blueprint.write(shown_whistle(tab)) }

// The whistles that someone who comes back can have: the one on the bench, and then any that
// Start from has of theirs. It leaves the browser's storage as it was.
pub fn whistles_on_offer(browser: Str = "tab") -> List<Text> {
  tab = open_tab("/", browser: browser)
  stored = tab.stored_keys(:local).map(key => (key, tab.stored(:local, key)))
  var found: List<Text> = [on_bench(tab)]
  for rows_below in 0..listed(tab).size {
    tab.press_in("Start from", "enter")
    tab.press("end")
    for _ in 0..rows_below { tab.press("up") }

    tab.press("enter")
    found.push(on_bench(tab))
    for (key, value) in stored { tab.store(:local, key, value) }

    tab.reload()
  }

  tab.close()
  found
}

pub fn start_from(tab: BrowserTab, item: Int) {
  tab.press_in("Start from", "enter")
  for _ in 0..item { tab.press("down") }

  tab.press("enter")
}

pub fn choose(tab: BrowserTab, item: Str) {
  tab.click("Start from")
  tab.click(item)
}

// The rows that Start from has for saved whistles.
pub fn listed(tab: BrowserTab) -> List<Text> {
  tab.click("Start from")
  items = tab.texts(role(:menuitem))
  tab.press("escape")
  items.filter(item => item.starts_with("Yours"))
}

pub fn can_throw_away(tab: BrowserTab) -> Bool {
  tab.click("Start from")
  is_enabled = tab.is_enabled("Throw this one away")
  tab.press("escape")
  is_enabled
}

// The fingering that's drawn in one element, such as "xo".
pub fn drawn_in(tab: BrowserTab, selector: Str) -> Text {
  dots = List.filled_by(
    tab.count(css("{selector} .dot")).clamp(0, 7),
    i => "{selector} .dot.covered:nth-child({i + 1})",
  )
  dots.map(dot => if tab.count(css(dot)) == 1 { "x" } else { "o" }).join("")
}

pub fn sheet_notes(tab: BrowserTab) -> List<Text> { tab.texts(css("#notes strong")) }

// The marked note's number on the sheet, counting from 1.
pub fn marked_note(tab: BrowserTab) -> Int {
  number = tab.count(css("#notes .played")) + 1
  expect tab.count(css("#notes [aria-current=true]")) == 1
  expect tab.attribute(css("#notes li:nth-child({number})"), "aria-current") == "true"
  number
}

// Holds the keys for a fingering such as "xo", blows for a time, and lets go.
pub fn play(tab: BrowserTab, fingers: Str, time: Duration, is_hard: Bool = false) {
  var keys = List<Text>()
  for hole, key in ["s", "d", "f", "j", "k", "l", ";"] {
    if fingers.bytes.get(hole) == 'x' { keys.push(key) }
  }

  if is_hard { keys.push("shift") }
  keys.push("space")
  for key in keys { tab.key_down(key) }

  wait(time)
  for key in reverse keys { tab.key_up(key) }
}

pub fn tab_to(tab: BrowserTab, target: Str, keys: Str = "tab") {
  for _ in 0..100 {
    if tab.is_focused(target) { return }
    tab.press(keys)
  }

  panic("the keyboard can reach every control")
}
