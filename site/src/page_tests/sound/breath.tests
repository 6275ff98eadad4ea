import test_tabs { BrowserTab, css, open_tab, wait }
import ../helpers { drill_at, fingers_down, heard, silence }

with test_tabs

const pad = css("#breath")

// These pitches were worked out by a separate program.
const both_covered = "D5 −1¢ 587.0 Hz"
const first_covered = "E5 +6¢ 661.5 Hz"
const both_open = "F♯5 +33¢ 754.2 Hz"

fn open_with_two_holes() -> BrowserTab {
  tab = open_tab("/")
  drill_at(tab, 218.0)
  drill_at(tab, 186.0)
  wait(2s)
  tab
}

fn point_at_breath(tab: BrowserTab, percent: F64) {
  tab.point_at(pad, 40.0, tab.bounding_box(pad).height * (1.0 - percent / 100.0))
}

test "the pointer's height sets the breath, which pushes the note into the upper octave" {
  tab = open_tab("/")
  point_at_breath(tab, 40.0)
  expect heard(tab) == silence
  tab.pointer_down()
  expect heard(tab) == "D5 ±0¢ 587.3 Hz"
  point_at_breath(tab, 10.5)
  expect heard(tab) == "D5 −20¢ 580.6 Hz"
  expect tab.attribute(css(".needle"), "style") == "left: 30%;"
  point_at_breath(tab, 110.0)
  expect heard(tab) == "D6 ±0¢ 1174.7 Hz"
  tab.pointer_up()
  expect heard(tab) == silence
}

test "held keys cover holes, Space blows, and Shift blows hard" {
  tab = open_with_two_holes()
  for key in ["s", "d", "space"] { tab.key_down(key) }

  expect heard(tab) == both_covered and fingers_down(tab) == "xx"
  tab.key_down("shift")
  expect heard(tab).starts_with("D6")
  tab.key_up("shift")
  tab.key_up("d")
  expect heard(tab) == first_covered
  tab.key_up("s")
  expect heard(tab) == both_open
  tab.key_up("space")
  expect heard(tab) == silence
}

test "sticky keys stay down, and don't flutter when they're held" {
  tab = open_with_two_holes()
  tab.click("Sticky keys")
  tab.key_down("s")
  tab.key_repeat("s")
  tab.key_up("s")
  tab.press("space")
  expect fingers_down(tab) == "xo" and tab.attribute("Sticky keys", "aria-pressed") == "true"
  tab.press("s")
  expect fingers_down(tab) == "oo"
}

test "the keys on the screen work by click, by Enter, and by a second finger while one blows" {
  tab = open_with_two_holes()
  tab.click("Cover hole 1")
  tab.press_in("Cover hole 2", "enter")
  expect fingers_down(tab) == "xx" and tab.is_disabled("Cover hole 3")
  tab.finger_down(pad, 40.0, tab.bounding_box(pad).height * 0.6)
  tab.finger_down("Cover hole 2", 10.0, 10.0, finger: 2)
  tab.finger_up(finger: 2)
  expect heard(tab) == first_covered
  tab.cancel_touch()
  expect heard(tab) == silence
}

test "a steady breath stays where the pointer left it, until Escape" {
  tab = open_tab("/")
  tab.click("Keep blowing")
  expect heard(tab) == "D5 ±0¢ 587.3 Hz"
  point_at_breath(tab, 80.0)
  tab.pointer_down()
  tab.pointer_up()
  wait(5s)
  expect heard(tab) == "D6 ±0¢ 1174.7 Hz"
  for _ in 0..8 { tab.press_in(pad, "down") }

  expect heard(tab) == "D5 ±0¢ 587.3 Hz"
  tab.press("escape")
  expect heard(tab) == silence
}

test "the page starts unmuted, and the tuner goes on working while it's muted" {
  tab = open_tab("/")
  tab.click("Keep blowing")
  for is_muted in [false, true, false] {
    expect tab.attribute("Mute", "aria-pressed") == "{is_muted}"
    expect heard(tab) == "D5 ±0¢ 587.3 Hz"
    tab.click("Mute")
  }
}

test "leaving the window lets go of the keys and the breath" {
  tab = open_with_two_holes()
  tab.click("Keep blowing")
  tab.key_down("s")
  tab.hide()
  tab.show()
  expect heard(tab) == silence and fingers_down(tab) == "oo"
}

// The drawn wave's height at 121 points from the window to the foot, where the greatest is 37.
fn drawn_wave(tab: BrowserTab) -> List<F64> {
  points = tab.attribute(css("polyline.wave:last-child"), "points") else ""
  points.words().list().map(point => -((point.cut(',').1 else "").to_float() else F64.nan()))
}

test "a plain tube's wave is drawn as one arch, and as two when it's overblown" {
  set_time_limit(120s)
  tab = open_tab("/")
  for half_waves in [1.0, 2.0] {
    wave = drawn_wave(tab)
    expect wave.size == 121
    for i, drawn in wave {
      along = (24.0 + 265.5 * F64(i) / 120.0) / (24.0 + 265.5 + 4.27)
      expect (drawn - 37.0 * (half_waves * 3.14159 * along).sin()).abs() < 0.2
    }

    // A browser won't start sound for Shift alone, so stet notes a call that takes over 5 seconds.
    if half_waves == 1.0 {
      for key in ["shift", "space"] { tab.key_down(key) }
    }
  }
}

test "the drawn wave dies away past an open hole, and fills the tube when the fingers go down" {
  tab = open_with_two_holes()
  tab.press("s")
  expect drawn_wave(tab)[100] < 5.0 and tab.count(css(".finger.down")) == 0
  for key in ["s", "d"] { tab.key_down(key) }

  expect drawn_wave(tab)[100] > 17.0 and tab.texts(css(".finger.down")) == ["S", "D"]
}

test "a hole sounds as it's worked on, but doesn't disturb someone who's playing" {
  tab = open_tab("/")
  drill_at(tab, 218.0)
  expect heard(tab) == "E5 +7¢ 661.9 Hz"
  wait(1s)
  expect heard(tab) == silence
  for key in ["s", "space"] { tab.key_down(key) }

  tab.type("Position", "1860")
  expect heard(tab) == "D5 −1¢ 587.0 Hz"
}

test "the hand on the keys takes over from fingers that were clicked down" {
  tab = open_with_two_holes()
  tab.click("Cover hole 2")
  tab.key_down("s")
  expect fingers_down(tab) == "xo"
}

test "each of the seven keys covers its own hole, and no other" {
  tab = open_tab("/?whistle=3008_1199-29_1498-39_1725-26_1957-19_2175-16_2496-31_2738-40")
  expect tab.texts(css(".cap")) == ["S", "D", "F", "J", "K", "L", ";"]
  for hole, key in ["s", "d", "f", "j", "k", "l", ";"] {
    tab.key_down(key)
    expect fingers_down(tab) == "o".repeat(hole) + "x" + "o".repeat(6 - hole)
    tab.key_up(key)
  }
}

test "the arrow keys take the breath up into the upper octave, and down until it stops" {
  tab = open_tab("/")
  tab.focus(pad)
  for (key, presses, sound) in [
    ("up", 12, "D5 +16¢"),
    ("up", 2, "D6 ±0¢"),
    ("down", 13, "D5 −32¢"),
    ("down", 1, silence),
  ] {
    for _ in 0..presses { tab.press(key) }

    expect heard(tab).starts_with(sound)
  }
}
