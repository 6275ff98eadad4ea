// Pressing a finger key covers exactly the holes whose keys are held.
import test_tabs { css, wait }
import ./steps { card_for, fingers_down, heard, open_pattern }

with test_tabs

test "keys that were held through a card or a tune count again when the next is pressed" {
  tab = open_pattern(:tin)
  for key in ["s", "d"] { tab.key_down(key) }

  if each(true, false) {
    tab.click(card_for("D5"))
    expect fingers_down(tab) == "xxxxxx" and heard(tab).starts_with("D5")
  } else {
    tab.click(css(".song", showing: "Hot Cross Buns"))
    expect fingers_down(tab) == "xxxxoo"
  }

  wait(1s)
  for key in ["f", "space"] { tab.key_down(key) }

  expect fingers_down(tab) == "xxxooo" and heard(tab).starts_with("G5 ±0¢")
  tab.key_up("f")
  expect fingers_down(tab) == "xxoooo" and heard(tab).starts_with("A5 ±0¢")
}

test "letting go of a key from before leaves a card's fingering, and that key no longer counts" {
  tab = open_pattern(:tin)
  for key in ["s", "d"] { tab.key_down(key) }

  tab.click(card_for("D5"))
  wait(1s)
  tab.key_up("d")
  expect fingers_down(tab) == "xxxxxx"
  for key in ["f", "space"] { tab.key_down(key) }

  expect fingers_down(tab) == "xoxooo" and heard(tab).starts_with("B5 −45¢")
}
