// Lower and Higher take the whole whistle down or up a semitone.
import test_tabs { css, open_tab, role, wait }
import ../../rules/blueprint { Pattern }
import ../helpers {
  aim_at, charted, choose, hard_part, hole_notes, listed, marked_note, on_bench, open_pattern, play,
  sheet_notes, take_hold_at,
}

with test_tabs

const tin_lowered = "2820_1223-28_1436-31_1662-32_1929-27_2078-40_2349-34"
const crowding_notice = "A hole had no room to go where it belongs, so check the tuning."

test "Lower takes the tin whistle down a semitone, and the labels and the chart follow" {
  tab = open_pattern(:tin)
  tab.click("Lower")
  expect on_bench(tab) == tin_lowered and not tab.is_visible(crowding_notice)
  expect hole_notes(tab) == ["C6", "B♭5", "G♯5", "F♯5", "F5", "E♭5"]
  expect tab.texts(css(".hole .cents")) == ["−1¢", "−1¢", "−1¢", "−1¢", "−1¢", "±0¢"]
  expect charted(tab)[0].starts_with("C♯5 ±0¢")
  expect charted(tab, part: hard_part)[0].starts_with("C♯6 +1¢")
}

test "each press is one step for Undo and Redo" {
  tab = open_pattern(:tin)
  for _ in 0..2 { tab.click("Lower") }

  expect on_bench(tab) == "3004_1318-28_1544-31_1783-32_2066-27_2224-40_2511-34"
  expect charted(tab)[0].starts_with("C5 +1¢")
  for (button, whistle) in [
    ("Undo", tin_lowered),
    ("Undo", Pattern.tin.text),
    ("Redo", tin_lowered),
  ] {
    tab.click(button)
    expect on_bench(tab) == whistle
  }
}

test "a picked hole stays picked, and Lower takes back Higher" {
  tab = open_pattern(:tin)
  tab.press_in("Hole 3", "enter")
  tab.click("Higher")
  expect on_bench(tab) == "2482_1048-28_1238-31_1439-32_1677-27_1810-40_2051-34"
  expect tab.texts(css(".selection strong")) == ["Hole 3"] and tab.value("Position") == "1439"
  expect tab.texts(css(".selected .note, .selected .cents")) == ["B♭5", "±0¢"]
  tab.click("Lower")
  expect on_bench(tab) == Pattern.tin.text
}

test "a button is disabled once the tube can go no further that way" {
  tab = open_pattern(:tin)
  for _ in 0..4 { tab.click("Higher") }

  expect on_bench(tab) == "2043_821-28_980-31_1150-32_1350-27_1461-40_1664-34"
  expect tab.is_disabled("Higher") and tab.is_enabled("Lower")
  choose(tab, "A low pentatonic in A")
  tab.click("Lower")
  expect tab.value("Tube") == "3859" and tab.is_disabled("Lower") and tab.is_enabled("Higher")
}

test "it's the rounded length that has to be within 200 to 400 mm" {
  tab = open_tab("/")
  for (button, too_far, last, reached) in [
    ("Lower", "3761", "3760", "4000"), ("Higher", "2135", "2136", "2000"),
  ] {
    tab.type("Tube", too_far)
    expect tab.is_disabled(button)
    tab.type("Tube", last)
    tab.click(button)
    expect on_bench(tab) == reached
  }
}

test "the tunes follow, and an open sheet starts again" {
  tab = open_pattern(:tin)
  tab.click("Learn it: Hot Cross Buns")
  play(tab, "xxxxoo", 300ms)
  expect marked_note(tab) == 2 and tab.is_visible("Needs F6")
  tab.click("Lower")

  // The note that Für Elise lacked is now E6, and an odd fingering comes just close enough to it.
  expect charted(tab, part: hard_part).any(card => card.starts_with("E6 odd −21¢"))
  expect tab.is_visible("Learn it: Für Elise") and not tab.is_visible("Needs F6")
  expect sheet_notes(tab)[..3] == ["F5", "E♭5", "C♯5"] and marked_note(tab) == 1
}

test "a press is saved in place of the whistle's last version" {
  tab = open_tab("/")
  tab.click("Drill a hole")
  tab.click("Lower")
  tab.reload()
  expect on_bench(tab) == "2830_2357-32"
  choose(tab, "A plain tube")
  expect listed(tab) == ["Yours, 283.0 mm: C♯5 E♭5"]
}

test "the tips say what the buttons do" {
  tab = open_tab("/")
  for (button, way) in [("Lower", "down"), ("Higher", "up")] {
    tab.hover(button)
    wait(1s)
    expect tab.texts(role(:tooltip)) == ["Take the whole whistle {way} a semitone"]
  }
}

test "a crowded hole is kept, the page says so, and one Undo brings the whistle back" {
  (before, button, after) = each(
    ("2646_1698-30_1778-30", "Higher", "2482_1581-30_1661-30"),
    ("2646_630-30", "Higher", "2482_630-30"),
    ("2627_2591-15", "Lower", "2800_2765-15"),
  )
  tab = open_tab("/?whistle={before}")
  tab.click(button)
  expect on_bench(tab) == after and tab.is_visible(crowding_notice)
  expect tab.stored(:local, "whistle") == after
  tab.click("Undo")
  expect on_bench(tab) == before
}

test "the keyboard reaches both buttons, and still works once one has disabled itself" {
  tab = open_pattern(:pentatonic)
  tab.focus("Tube")
  for key in ["tab", "tab", "enter"] { tab.press(key) }

  expect tab.value("Tube") == "3408" and tab.is_focused("Higher")
  for key in ["shift+tab", "enter", "enter", "enter"] { tab.press(key) }

  expect tab.value("Tube") == "3859" and tab.is_disabled("Lower")
  tab.press("ctrl+z")
  expect tab.value("Tube") == "3627"
  tab.press("ctrl+shift+z")
  tab.press("tab")
  expect tab.is_focused("Higher")
}

test "a press in the middle of a drag ends it, and Undo goes back to where the hole had got to" {
  tab = open_tab("/?whistle=2655_2180-32")
  take_hold_at(tab, 218.0)
  aim_at(tab, 186.0)
  tab.press_in("Lower", "enter")
  aim_at(tab, 120.0)
  tab.pointer_up()
  expect on_bench(tab) == "2830_1993-32"
  tab.click("Undo")
  expect on_bench(tab) == "2655_1860-32"
}
