// The breath pad, Keep blowing and Mute, and what the tuner shows for them.
import test_tabs { css, open_tab, wait }
import ../helpers { breath_pad, drill_at, heard, point_at_breath, silence }

with test_tabs

test "the pointer's height sets the breath, which pushes the note into the upper octave" {
  tab = open_tab("/")
  point_at_breath(tab, 40.0)
  expect heard(tab) == silence
  tab.pointer_down()
  expect heard(tab) == "D5 ±0¢ 587.3 Hz"
  point_at_breath(tab, 10.5)
  expect heard(tab) == "D5 −20¢ 580.6 Hz"
  expect tab.attribute(css(".needle"), "style") == "left: 30%;"
  point_at_breath(tab, 110.0)
  expect heard(tab) == "D6 ±0¢ 1174.7 Hz"
  tab.pointer_up()
  expect heard(tab) == silence
}

test "a steady breath stays where the pointer left it, until Escape" {
  tab = open_tab("/")
  tab.click("Keep blowing")
  expect heard(tab) == "D5 ±0¢ 587.3 Hz"
  point_at_breath(tab, 80.0)
  tab.pointer_down()
  tab.pointer_up()
  wait(5s)
  expect heard(tab) == "D6 ±0¢ 1174.7 Hz"
  for _ in 0..8 { tab.press_in(breath_pad, "down") }

  expect heard(tab) == "D5 ±0¢ 587.3 Hz"
  tab.press("escape")
  expect heard(tab) == silence
}

test "the page starts unmuted, and the tuner goes on working while it's muted" {
  tab = open_tab("/")
  tab.click("Keep blowing")
  for is_muted in [false, true, false] {
    expect tab.attribute("Mute", "aria-pressed") == "{is_muted}"
    expect heard(tab) == "D5 ±0¢ 587.3 Hz"
    tab.click("Mute")
  }
}

test "a hole sounds as it's worked on, but doesn't disturb someone who's playing" {
  tab = open_tab("/")
  drill_at(tab, 218.0)
  expect heard(tab) == "E5 +7¢ 661.9 Hz"
  wait(1s)
  expect heard(tab) == silence
  for key in ["s", "space"] { tab.key_down(key) }

  tab.type("Position", "1860")
  expect heard(tab) == "D5 −1¢ 587.0 Hz"
}

test "the arrow keys take the breath up into the upper octave, and down until it stops" {
  tab = open_tab("/")
  tab.focus(breath_pad)
  for (key, presses, sound) in [
    ("up", 12, "D5 +16¢"),
    ("up", 2, "D6 ±0¢"),
    ("down", 13, "D5 −32¢"),
    ("down", 1, silence),
  ] {
    for _ in 0..presses { tab.press(key) }

    expect heard(tab).starts_with(sound)
  }
}
