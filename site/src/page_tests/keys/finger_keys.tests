// Pressing a finger key covers exactly the holes whose keys are held.
import random
import test_tabs { BrowserTab, css, wait }
import ../helpers {
  breath_pad, card_for, fingers_down, heard, hole_keys, open_pattern, open_with_two_holes, silence,
}

with test_tabs

// These pitches were worked out by a separate program.
const both_covered = "D5 −1¢ 587.0 Hz"
const first_covered = "E5 +6¢ 661.5 Hz"
const both_open = "F♯5 +33¢ 754.2 Hz"

test "held keys cover holes, Space blows, and Shift blows hard" {
  tab = open_with_two_holes()
  for key in ["s", "d", "space"] { tab.key_down(key) }

  expect heard(tab) == both_covered and fingers_down(tab) == "xx"
  tab.key_down("shift")
  expect heard(tab).starts_with("D6")
  tab.key_up("shift")
  tab.key_up("d")
  expect heard(tab) == first_covered
  tab.key_up("s")
  expect heard(tab) == both_open
  tab.key_up("space")
  expect heard(tab) == silence
}

test "each of the seven keys covers its own hole, and no other" {
  tab = open_pattern(:chromatic)
  expect tab.texts(css(".cap")) == ["S", "D", "F", "J", "K", "L", ";"]
  for hole, key in hole_keys {
    tab.key_down(key)
    expect fingers_down(tab) == "o".repeat(hole) + "x" + "o".repeat(6 - hole)
    tab.key_up(key)
  }
}

test "sticky keys stay down, and don't flutter when they're held" {
  tab = open_with_two_holes()
  tab.click("Sticky keys")
  tab.key_down("s")
  tab.key_repeat("s")
  tab.key_up("s")
  tab.press("space")
  expect fingers_down(tab) == "xo" and tab.attribute("Sticky keys", "aria-pressed") == "true"
  tab.press("s")
  expect fingers_down(tab) == "oo"
}

test "the keys on the screen work by click, by Enter, and by a second finger while one blows" {
  tab = open_with_two_holes()
  tab.click("Cover hole 1")
  tab.press_in("Cover hole 2", "enter")
  expect fingers_down(tab) == "xx" and tab.is_disabled("Cover hole 3")
  tab.finger_down(breath_pad, 40.0, tab.bounding_box(breath_pad).height * 0.6)
  tab.finger_down("Cover hole 2", 10.0, 10.0, finger: 2)
  tab.finger_up(finger: 2)
  expect heard(tab) == first_covered
  tab.cancel_touch()
  expect heard(tab) == silence
}

test "the hand on the keys takes over from fingers that were clicked down" {
  tab = open_with_two_holes()
  tab.click("Cover hole 2")
  tab.key_down("s")
  expect fingers_down(tab) == "xo"
}

test "leaving the window lets go of the keys and the breath" {
  tab = open_with_two_holes()
  tab.click("Keep blowing")
  tab.key_down("s")
  tab.hide()
  tab.show()
  expect heard(tab) == silence and fingers_down(tab) == "oo"
}

test "keys that were held through a card or a tune count again when the next is pressed" {
  tab = open_pattern(:tin)
  for key in ["s", "d"] { tab.key_down(key) }

  if each(true, false) {
    tab.click(card_for("D5"))
    expect fingers_down(tab) == "xxxxxx" and heard(tab).starts_with("D5")
  } else {
    tab.click(css(".song", showing: "Hot Cross Buns"))
    expect fingers_down(tab) == "xxxxoo"
  }

  wait(1s)
  for key in ["f", "space"] { tab.key_down(key) }

  expect fingers_down(tab) == "xxxooo" and heard(tab).starts_with("G5 ±0¢")
  tab.key_up("f")
  expect fingers_down(tab) == "xxoooo" and heard(tab).starts_with("A5 ±0¢")
}

test "letting go of a key from before leaves a card's fingering, and that key no longer counts" {
  tab = open_pattern(:tin)
  for key in ["s", "d"] { tab.key_down(key) }

  tab.click(card_for("D5"))
  wait(1s)
  tab.key_up("d")
  expect fingers_down(tab) == "xxxxxx"
  for key in ["f", "space"] { tab.key_down(key) }

  expect fingers_down(tab) == "xoxooo" and heard(tab).starts_with("B5 −45¢")
}

// What can come between the press of one finger key and the next.
type Interruption =
  | nothing
  | card
  | tune
  | listed_fingering
  | picked_hole
  | key_on_screen
  | with_sticky_keys
  | with_alt
  | in_menu
  | in_select

// Presses a key that's up, or lets go of one that's down.
fn flip(tab: BrowserTab, edit held: List<Bool>, hole: Int) {
  if held[hole] { tab.key_up(hole_keys[hole]) } else { tab.key_down(hole_keys[hole]) }
  held[hole] = not held[hole]
}

// One key goes up or down in the course of each interruption.
fn interrupt(tab: BrowserTab, edit held: List<Bool>, interruption: Interruption, hole: Int) {
  match interruption {
    :nothing => flip(tab, edit held, hole)
    :card | :tune | :listed_fingering => {
      tab.click(match interruption {
        :card => card_for("D5")
        :tune => css(".song", showing: "Hot Cross Buns")
        else => css("tbody tr:nth-child({hole + 2}) .holes")
      })

      placed = fingers_down(tab)
      was_held = held[hole]
      if was_held { tab.key_repeat(hole_keys[hole]) }
      flip(tab, edit held, hole)
      if was_held { expect fingers_down(tab) == placed }
    }
    :picked_hole => {
      tab.press_in("Hole {hole + 1}", "enter")
      flip(tab, edit held, hole)
    }
    :key_on_screen => {
      flip(tab, edit held, hole)
      tab.click("Cover hole {hole + 1}")
    }
    :with_sticky_keys => {
      tab.click("Sticky keys")
      flip(tab, edit held, hole)
      tab.click("Sticky keys")
    }
    :with_alt => {
      tab.key_down("alt")
      flip(tab, edit held, hole)
      tab.key_up("alt")
    }
    :in_menu => {
      tab.click("Start from")
      flip(tab, edit held, hole)
      tab.press("escape")
    }
    :in_select => {
      tab.focus("Rows per page")
      flip(tab, edit held, hole)
      tab.focus("Hide the list")
    }
  }
}

test "whatever has come between, a finger key covers exactly the holes whose keys are held" {
  set_time_limit(5m)
  var rng = random.new(each(1, 2))
  tab = open_pattern(:chromatic)
  tab.click("Show the list")
  var held = List.filled(7, false)
  var interruptions = Interruption.all[..] + Interruption.all
  rng.shuffle(edit interruptions)
  for interruption in interruptions {
    interrupt(tab, edit held, interruption, rng.below(7))
    wait(1s * rng.below(2))
    hole = rng.below(7)
    if held[hole] { flip(tab, edit held, hole) }
    flip(tab, edit held, hole)
    expect fingers_down(tab) == held.map(is_held => if is_held { "x" } else { "o" }).join("")
  }
}

test "Command lets go of every key, and those that are still down don't count again" {
  tab = open_pattern(:tin)
  for key in ["s", "d", "space"] { tab.key_down(key) }

  expect fingers_down(tab) == "xxoooo" and heard(tab).starts_with("A5 ±0¢")
  tab.key_down("meta")
  expect fingers_down(tab) == "oooooo" and heard(tab) == silence
  tab.key_up("meta")
  tab.key_down("f")
  expect fingers_down(tab) == "ooxooo"
}
