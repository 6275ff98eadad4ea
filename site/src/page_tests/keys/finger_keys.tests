// Pressing a finger key covers exactly the holes whose keys are held.
import random
import test_tabs { BrowserTab, css, wait }
import ../helpers { card_for, fingers_down, heard, open_pattern, silence }

with test_tabs

test "keys that were held through a card or a tune count again when the next is pressed" {
  tab = open_pattern(:tin)
  for key in ["s", "d"] { tab.key_down(key) }

  if each(true, false) {
    tab.click(card_for("D5"))
    expect fingers_down(tab) == "xxxxxx" and heard(tab).starts_with("D5")
  } else {
    tab.click(css(".song", showing: "Hot Cross Buns"))
    expect fingers_down(tab) == "xxxxoo"
  }

  wait(1s)
  for key in ["f", "space"] { tab.key_down(key) }

  expect fingers_down(tab) == "xxxooo" and heard(tab).starts_with("G5 ±0¢")
  tab.key_up("f")
  expect fingers_down(tab) == "xxoooo" and heard(tab).starts_with("A5 ±0¢")
}

test "letting go of a key from before leaves a card's fingering, and that key no longer counts" {
  tab = open_pattern(:tin)
  for key in ["s", "d"] { tab.key_down(key) }

  tab.click(card_for("D5"))
  wait(1s)
  tab.key_up("d")
  expect fingers_down(tab) == "xxxxxx"
  for key in ["f", "space"] { tab.key_down(key) }

  expect fingers_down(tab) == "xoxooo" and heard(tab).starts_with("B5 −45¢")
}

const keys: List<Text> = ["s", "d", "f", "j", "k", "l", ";"]

// What can come between the press of one finger key and the next.
type Interruption =
  | nothing
  | card
  | tune
  | listed_fingering
  | picked_hole
  | key_on_screen
  | with_sticky_keys
  | with_alt
  | in_menu
  | in_select

// Presses a key that's up, or lets go of one that's down.
fn flip(tab: BrowserTab, edit held: List<Bool>, hole: Int) {
  if held[hole] { tab.key_up(keys[hole]) } else { tab.key_down(keys[hole]) }
  held[hole] = not held[hole]
}

// One key goes up or down in the course of each interruption.
fn interrupt(tab: BrowserTab, edit held: List<Bool>, interruption: Interruption, hole: Int) {
  match interruption {
    :nothing => flip(tab, edit held, hole)
    :card | :tune | :listed_fingering => {
      tab.click(match interruption {
        :card => card_for("D5")
        :tune => css(".song", showing: "Hot Cross Buns")
        else => css("tbody tr:nth-child({hole + 2}) .holes")
      })

      placed = fingers_down(tab)
      was_held = held[hole]
      if was_held { tab.key_repeat(keys[hole]) }
      flip(tab, edit held, hole)
      if was_held { expect fingers_down(tab) == placed }
    }
    :picked_hole => {
      tab.press_in("Hole {hole + 1}", "enter")
      flip(tab, edit held, hole)
    }
    :key_on_screen => {
      flip(tab, edit held, hole)
      tab.click("Cover hole {hole + 1}")
    }
    :with_sticky_keys => {
      tab.click("Sticky keys")
      flip(tab, edit held, hole)
      tab.click("Sticky keys")
    }
    :with_alt => {
      tab.key_down("alt")
      flip(tab, edit held, hole)
      tab.key_up("alt")
    }
    :in_menu => {
      tab.click("Start from")
      flip(tab, edit held, hole)
      tab.press("escape")
    }
    :in_select => {
      tab.focus("Rows per page")
      flip(tab, edit held, hole)
      tab.focus("Hide the list")
    }
  }
}

test "whatever has come between, a finger key covers exactly the holes whose keys are held" {
  set_time_limit(5m)
  var rng = random.new(each(1, 2))
  tab = open_pattern(:chromatic)
  tab.click("Show the list")
  var held = List.filled(7, false)
  var interruptions = Interruption.all[..] + Interruption.all
  rng.shuffle(edit interruptions)
  for interruption in interruptions {
    interrupt(tab, edit held, interruption, rng.below(7))
    wait(1s * rng.below(2))
    hole = rng.below(7)
    if held[hole] { flip(tab, edit held, hole) }
    flip(tab, edit held, hole)
    expect fingers_down(tab) == held.map(is_held => if is_held { "x" } else { "o" }).join("")
  }
}

test "Command lets go of every key, and those that are still down don't count again" {
  tab = open_pattern(:tin)
  for key in ["s", "d", "space"] { tab.key_down(key) }

  expect fingers_down(tab) == "xxoooo" and heard(tab).starts_with("A5 ±0¢")
  tab.key_down("meta")
  expect fingers_down(tab) == "oooooo" and heard(tab) == silence
  tab.key_up("meta")
  tab.key_down("f")
  expect fingers_down(tab) == "ooxooo"
}
