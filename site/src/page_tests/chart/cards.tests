// The cards of the chart, and the fingerings that they draw, speak and play.
import test_tabs { BrowserTab, css, open_tab, wait }
import ../../rules/blueprint { Pattern }
import ../helpers {
  breath_pad, charted, choose, drill_at, fingers_down, hard_part, heard, holes, normal_part,
  open_pattern, silence, tally,
}

with test_tabs

test "a plain tube has one note, and the rest of its octave is blank" {
  tab = open_tab("/")
  expect charted(tab) == ["D5 ±0¢ 587.3 Hz"]
  expect tab.count(css("{normal_part} .note-card.blank")) == 12
  expect tally(tab) == "1 fingering tried · 1 note found · 0 odd"
}

test "a new hole adds its note, unless that's not close enough" {
  tab = open_tab("/")
  drill_at(tab, 215.5)
  expect charted(tab) == ["D5 −1¢ 587.0 Hz", "E5 +21¢ 667.3 Hz"]
  expect tab.attribute(css("{normal_part} .cards li:nth-child(3) line.best"), "x1") == "21"
  expect tab.count(css("{normal_part} .cards li:nth-child(1) .dot.covered")) == 1
  expect tab.count(css("{normal_part} .cards li:nth-child(3) .dot.covered")) == 0
  tab.click("±10¢")
  expect charted(tab) == ["D5 −1¢ 587.0 Hz"]
  expect tally(tab) == "2 fingerings tried · 1 note found · 0 odd"
  expect tab.count(css("{normal_part} .blank .ticks line")) == 1
  expect tab.attribute(css("{normal_part} .blank .ticks line"), "x1") == "21"
}

test "with seven holes, each of the 128 fingerings has one tick in each part" {
  tab = open_tab("/")
  for i in 0..7 { drill_at(tab, 80.0 + 25.0 * F64(i)) }

  for part in [normal_part, hard_part] {
    expect tab.count(css("{part} .ticks line:not(.best)")) == 128
  }
}

test "clicking each note plays the pitch on its card, with the fingers on its card" {
  set_time_limit(120s)
  tab = open_tab("/")
  for _ in 0..7 { tab.click("Drill a hole") }

  cards = charted(tab)
  expect cards.size >= 9
  for card in cards {
    tab.click(css("{normal_part} button.note-card", text: card))
    expect heard(tab) == card.replace(" odd", "")
    expect card.contains("odd") == fingers_down(tab).contains("ox")
    for hole, finger in fingers_down(tab).bytes {
      dot = css(".note-card[aria-current=true] .dot.covered:nth-child({hole + 1})")
      expect (tab.count(dot) == 1) == (finger == 'x')
    }
  }

  odd_count = cards.count(card => card.contains("odd"))
  expect tally(tab) == "128 fingerings tried · {cards.size} notes found · {odd_count} odd"
  wait(1s)
  expect heard(tab) == silence
}

test "a screen reader is told which holes a card covers" {
  tab = open_tab("/")
  choose(tab, "A tin whistle in D")
  expect tab.name_of(css("{normal_part} button.note-card", showing: "G♯5"))
    == "G♯5 odd +6¢ 833.5 Hz covered: 1, 2, 4, 5, 6"
  for (note, holes) in [("D5", "1, 2, 3, 4, 5, 6"), ("C6", "2, 4, 5, 6"), ("C♯6", "none")] {
    expect tab.name_of(css("{normal_part} button.note-card", showing: note))
      .ends_with("Hz covered: {holes}")
  }
}

fn expect_cards_agree(tab: BrowserTab, part: Str) {
  breath = if part == hard_part { ", blown hard" } else { "" }
  hole_count = tab.count(css(".hole"))
  for card in charted(tab, part: part) {
    target = css("{part} button.note-card", text: card)
    tab.click(target)
    numbers = List.filled_by(hole_count, i => i + 1)
    fingers = fingers_down(tab)
    played = numbers.filter(number => fingers[number - 1] == 'x')
    drawn = numbers.filter(number => {
      tab.count(css(".note-card[aria-current=true] .dot.covered:nth-child({number})")) == 1
    })

    spoken = if played.is_empty() { "none" } else { played.map(number => "{number}").join(", ") }
    expect drawn == played and tab.name_of(target) == "{card} covered: {spoken}{breath}"
    expect heard(tab) == card.replace(" odd", "")
  }
}

test "every card speaks the fingering that it draws and plays, also once the holes are renumbered" {
  set_time_limit(4m)
  tab = open_pattern(each(Pattern.tabor, Pattern.puzzle, Pattern.chromatic))
  part = each(normal_part, hard_part)
  expect_cards_agree(tab, part)
  tab.press_in("Hole 1", "delete")
  expect_cards_agree(tab, part)
}

test "a card is played at normal breath, even over a steady hard one" {
  tab = open_tab("/")
  for _ in 0..16 { tab.press_in(breath_pad, "up") }

  expect heard(tab) == "D6 ±0¢ 1174.7 Hz"
  tab.click(css("{normal_part} button.note-card"))
  expect heard(tab) == "D5 ±0¢ 587.3 Hz"
}
