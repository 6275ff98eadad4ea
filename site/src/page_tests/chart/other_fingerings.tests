// A card offers the other fingerings that are close enough to its note.
import test_tabs { BrowserTab, css }
import ../helpers { card_for, drawn_in, fingers_down, hard_part, heard, move_hole, open_pattern }

with test_tabs

// Each of the open list's fingerings as it's drawn, with its tuning.
fn others(tab: BrowserTab) -> List<Text> {
  tunings = tab.texts(css(".others .tuning"))
  List.filled_by(tunings.size, i => "{drawn_in(tab, ".others li:nth-child({i + 1})")} {tunings[i]}")
}

test "a card's others follow the tolerance, and a card that has none offers none" {
  tab = open_pattern(:tin)
  expect tab.texts("2 more for F♯5") == ["2 more"]
  expect tab.count(css(".more[aria-label$='for D5']")) == 0
  tab.click("2 more for F♯5")
  expect others(tab) == ["xxxxox −23¢", "xxxoxx +9¢"]
  tab.click("±10¢")
  expect others(tab) == ["xxxoxx +9¢"]
  tab.click("1 more for F♯5")
  expect tab.count(css(".others")) == 0
}

test "one list is open at a time, and it stays closed once it has been empty" {
  tab = open_pattern(:tin)
  tab.click("2 more for F♯5")
  tab.click("1 more for F♯6 blown hard")
  expect others(tab) == ["xxxxoo −14¢"]
  expect tab.texts(css(".more[aria-expanded=true]")) == ["1 more"]
  for tolerance in ["±10¢", "±25¢"] {
    tab.click(tolerance)
    expect tab.count(css(".others")) == 0
  }
}

test "another fingering is spoken, played and marked as a card is" {
  tab = open_pattern(:tin)
  tab.click("1 more for F♯6 blown hard")
  other = css(".others button")
  expect tab.name_of(other) == "F♯6 −14¢ 1468.1 Hz covered: 1, 2, 3, 4, blown hard"
  tab.click(other)
  expect heard(tab) == "F♯6 −14¢ 1468.1 Hz" and fingers_down(tab) == "xxxxoo"
  expect tab.attribute(other, "aria-current") == "true"
}

test "a plain fingering that loses its card to a moved hole comes first among the others" {
  tab = open_pattern(:tin)
  tab.click(css(".more[aria-label$='for A5']"))
  move_hole(tab, 3, 1537)
  expect tab.name_of(card_for("A5")) == "A5 odd −4¢ 878.0 Hz covered: 1, 2, 5"
  expect tab.is_visible("7 more for A5") and others(tab).size == 7
  expect others(tab)[0] == "xxoooo +7¢"
  expect tab.name_of(card_for("A6", part: hard_part))
    == "A6 −23¢ 1736.8 Hz covered: 1, 2, blown hard"
}

test "a list opens right under its card, and moves nothing in that card's row" {
  tab = open_pattern(:tin)
  tab.resize(each(390, 1280), 2000)
  next_card = tab.bounding_box(card_for("G♯5"))
  tab.click(css(".more[aria-label$='for G5']"))
  button = tab.bounding_box(css(".more[aria-expanded=true]"))
  expect 0.0 < tab.bounding_box(css(".others")).y - (button.y + button.height) < 10.0
  expect tab.bounding_box(card_for("G♯5")) == next_card
}
