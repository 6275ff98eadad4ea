// Steps and questions that the page tests share.
import test_tabs { BrowserTab, css, open_blank_tab, open_tab, role, wait }
import ../rules/blueprint { Pattern }
import ../rules/samples { drilled }
import ../rules/whistle { Whistle }

// ## Opening the page

pub fn open_pattern(pattern: Pattern) -> BrowserTab { open_tab("/?whistle={pattern.text}") }

pub type Pointer = mouse | finger

// For a finger, the tab has a touch screen.
pub fn open_for(pointer: Pointer, address: Str, screen: (Int, Int)? = none) -> BrowserTab {
  tab = open_blank_tab()
  if pointer == :finger { tab.add_touch_screen() }
  if screen is some((width, height)) { tab.resize(width, height) }
  tab.visit(address)
  tab
}

pub const first_hole = "6.4 mm wide at 218.0 mm, E5 +7¢"

// Its one hole is `first_hole`.
pub fn open_with_a_hole() -> BrowserTab {
  tab = open_tab("/")
  drill_at(tab, 218.0)
  tab
}

pub fn open_with_two_holes() -> BrowserTab {
  tab = open_tab("/")
  drill_at(tab, 218.0)
  drill_at(tab, 186.0)
  wait(2s)
  tab
}

// The screen is a small phone's, and the oldest whistle is a tube of 299.0 mm.
pub fn open_with_a_hundred_whistles() -> BrowserTab {
  tab = open_blank_tab()
  tab.store(:local, "whistles", List.filled_by(100, i => "{2000 + 10 * i}").join(" "))
  tab.resize(340, 600)
  tab.visit("/")
  tab
}

// ## The bench

pub const bench = css("#bench")

// Points at the first tube, which is 265.5 mm long and drawn from x = 100 to 980.
pub fn aim_at(tab: BrowserTab, millimeters: F64, above: F64 = 0.0) {
  tab.point_at(bench, 100.0 + millimeters * 880.0 / 265.5, 96.0 - above)
}

pub fn take_hold_at(tab: BrowserTab, millimeters: F64) {
  aim_at(tab, millimeters)
  tab.pointer_down()
}

pub fn drill_at(tab: BrowserTab, millimeters: F64) {
  take_hold_at(tab, millimeters)
  tab.pointer_up()
}

pub fn move_hole(tab: BrowserTab, number: Int, position: Int) {
  tab.press_in("Hole {number}", "enter")
  tab.type("Position", "{position}")
}

pub fn picked(tab: BrowserTab) -> Text { tab.texts(css(".selection strong")).join("") }

pub fn hole_notes(tab: BrowserTab) -> List<Text> { tab.texts(css(".hole .note")) }

// Each hole's width, position and note, such as "6.4 mm wide at 218.0 mm, E5 +7¢".
pub fn holes(tab: BrowserTab) -> List<Text> {
  List.filled_by(tab.count(css(".hole")).clamp(0, 7), i => {
    tab.attribute(css(".hole[aria-label='Hole {i + 1}']"), "aria-valuetext") else ""
  })
}

pub fn slider_values(tab: BrowserTab) -> List<Text> {
  ["Tube", "Position", "Width"].map(slider => tab.value(slider))
}

// Reads "300.0" as 3000.
pub fn tenths(millimeters: Str) -> Int {
  millimeters.replace(".", "").to_int() else panic("it's a number")
}

// Drilling the holes afresh also fails the test if any of them overlap.
pub fn shown_whistle(tab: BrowserTab) -> Whistle {
  measured = holes(tab).map(hole => {
    words = hole.words().list()
    (tenths(words[4]), tenths(words[0]) / 2)
  })

  drilled(tab.value("Tube").to_int() else panic("it's a number"), measured)
}

pub fn on_bench(tab: BrowserTab) -> Text { blueprint.write(shown_whistle(tab)) }

// ## The chart and the list

// The selectors for the two parts of the chart.
pub const normal_part = "#blown-normally"
pub const hard_part = "#blown-hard"

pub fn charted(tab: BrowserTab, part: Str = normal_part) -> List<Text> {
  tab.texts(css("{part} > ol > li > button.note-card"))
}

pub fn card_for(note: Str, part: Str = normal_part) -> Text {
  css("{part} > ol > li > button.note-card", showing: note)
}

pub fn tally(tab: BrowserTab, part: Str = normal_part) -> Text {
  tab.texts(css("{part} .tally")).join("")
}

// The fingering that's drawn in one element, such as "xo".
pub fn drawn_in(tab: BrowserTab, selector: Str) -> Text {
  dots = List.filled_by(
    tab.count(css("{selector} .dot")).clamp(0, 7),
    i => "{selector} .dot.covered:nth-child({i + 1})",
  )
  dots.map(dot => if tab.count(css(dot)) == 1 { "x" } else { "o" }).join("")
}

pub fn checkbox(label: Str) -> Text { css("[type=checkbox][aria-label='{label}']") }

// ## The keys and the breath

pub const hole_keys: List<Text> = ["s", "d", "f", "j", "k", "l", ";"]

// Holds the keys for a fingering such as "xo", blows for a time, and lets go.
pub fn play(tab: BrowserTab, fingers: Str, time: Duration, with_shift: Bool = false) {
  var keys = List<Text>()
  for hole, key in hole_keys {
    if fingers.bytes.get(hole) == 'x' { keys.push(key) }
  }

  if with_shift { keys.push("shift") }
  keys.push("space")
  for key in keys { tab.key_down(key) }

  wait(time)
  for key in reverse keys { tab.key_up(key) }
}

pub fn tab_to(tab: BrowserTab, target: Str, keys: Str = "tab") {
  for _ in 0..100 {
    if tab.is_focused(target) { return }
    tab.press(keys)
  }

  panic("the keyboard can reach every control")
}

// The fingers that are down, such as "xo".
pub fn fingers_down(tab: BrowserTab) -> Text {
  List
    .filled_by(tab.count(css(".hole")).clamp(0, 7), i => {
      if tab.attribute("Cover hole {i + 1}", "aria-pressed") == "true" { "x" } else { "o" }
    })
    .join("")
}

pub const breath_pad = css("#breath")

pub fn point_at_breath(tab: BrowserTab, percent: F64) {
  tab.point_at(breath_pad, 40.0, tab.bounding_box(breath_pad).height * (1.0 - percent / 100.0))
}

pub const silence = "Breath Hold the pad to blow"

// What the tuner shows, which is `silence` if nobody is blowing.
pub fn heard(tab: BrowserTab) -> Text { tab.texts(css(".tuner")).join("") }

// ## The sheet

pub fn sheet_notes(tab: BrowserTab) -> List<Text> { tab.texts(css("#notes strong")) }

// The marked note's number on the sheet, counting from 1.
pub fn marked_note(tab: BrowserTab) -> Int {
  number = tab.count(css("#notes .played")) + 1
  expect tab.count(css("#notes [aria-current=true]")) == 1
  expect tab.attribute(css("#notes li:nth-child({number})"), "aria-current") == "true"
  number
}

// ## Start from, and what's saved

pub fn choose(tab: BrowserTab, item: Str) {
  tab.click("Start from")
  tab.click(item)
}

// The rows that Start from has for saved whistles.
pub fn listed(tab: BrowserTab) -> List<Text> {
  tab.click("Start from")
  items = tab.texts(role(:menuitem))
  tab.press("escape")
  items.filter(item => item.starts_with("Yours"))
}

pub fn can_throw_away(tab: BrowserTab) -> Bool {
  tab.click("Start from")
  is_enabled = tab.is_enabled("Throw this one away")
  tab.press("escape")
  is_enabled
}

// Each key in the browser's storage, with its value.
pub fn storage(tab: BrowserTab) -> List<(Text, Text?)> {
  tab.stored_keys(:local).map(key => (key, tab.stored(:local, key)))
}

// The whistles that someone who comes back can have: the one on the bench, and then any that
// Start from has of theirs. It leaves the browser's storage as it was.
pub fn whistles_on_offer(browser: Str = "tab") -> List<Text> {
  tab = open_tab("/", browser: browser)
  stored = storage(tab)
  var found: List<Text> = [on_bench(tab)]
  for rows_below in 0..listed(tab).size {
    tab.press_in("Start from", "enter")
    tab.press("end")
    for _ in 0..rows_below { tab.press("up") }

    tab.press("enter")
    found.push(on_bench(tab))
    for (key, value) in stored { tab.store(:local, key, value) }

    tab.reload()
  }

  tab.close()
  found
}
