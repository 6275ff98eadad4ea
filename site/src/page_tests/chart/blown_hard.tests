// The page shows what a hard breath gives, as well as a normal one.
import test_tabs { BrowserTab, css, open_tab, wait }
import ../helpers {
  card_for, charted, fingers_down, hard_part, heard, move_hole, normal_part, open_pattern, silence,
  tally,
}

with test_tabs

fn blanks(tab: BrowserTab, part: Str) -> List<Text> { tab.texts(css("{part} .blank")) }

fn marked(tab: BrowserTab) -> List<Text> { tab.texts(css(".note-card[aria-current=true] strong")) }

fn hard_card(tab: BrowserTab, note: Str) -> Text { tab.name_of(card_for(note, part: hard_part)) }

test "a tin whistle's second part runs from D6 to D7" {
  tab = open_pattern(:tin)
  expect tab.texts(css("{hard_part} .note-card strong")).join(" ")
    == "D6 E♭6 E6 F6 F♯6 G6 G♯6 A6 B♭6 B6 C7 C♯7 D7"
  expect tally(tab, part: hard_part) == "64 fingerings tried · 10 notes found · 7 odd"
  expect blanks(tab, hard_part) == ["E♭6", "F6", "A6"].map(note => "{note} has no fingering")
  expect hard_card(tab, "D6") == "D6 +1¢ 1175.3 Hz covered: 1, 2, 3, 4, 5, 6, blown hard"
  expect hard_card(tab, "F♯6") == "F♯6 odd +4¢ 1483.4 Hz covered: 1, 2, 3, 5, blown hard"
  expect hard_card(tab, "D7") == "D7 odd −8¢ 2338.5 Hz covered: 2, blown hard"
  expect charted(tab).size == 10 and blanks(tab, normal_part).last() == "D6 blow hard"
  tab.click("±40¢")
  expect hard_card(tab, "A6") == "A6 −28¢ 1731.8 Hz covered: 1, 2, blown hard"
}

test "only the part that sounded last marks the card that the fingers are on" {
  tab = open_pattern(:tin)
  expect marked(tab) == ["C♯6"]
  tab.click(card_for("D6", part: hard_part))
  expect heard(tab) == "D6 +1¢ 1175.3 Hz" and marked(tab) == ["D6"]
  wait(1s)
  expect heard(tab) == silence and marked(tab) == ["D6"]
  tab.press("space")
  expect marked(tab) == ["D5"]
  tab.press("shift+space")
  expect marked(tab) == ["D6"]
}

test "a note can have a card in both parts" {
  tab = open_pattern(:pentatonic)
  expect tab.name_of(card_for("A5")) == "A5 ±0¢ 880.0 Hz covered: none"
  expect hard_card(tab, "A5") == "A5 +2¢ 881.0 Hz covered: 1, 2, 3, 4, 5, blown hard"
}

test "a plain tube has one note blown hard, and blanks for the rest of that octave" {
  tab = open_pattern(:plain)
  expect charted(tab, part: hard_part) == ["D6 ±0¢ 1174.7 Hz"]
  expect blanks(tab, hard_part).size == 12 and blanks(tab, hard_part)[11] == "D7 has no fingering"
}

test "a blank says to blow normally only if the first part has a card for its note" {
  tab = open_tab("/?whistle=3281_1027-40_1376-38_2216-27_2321-36")
  expect blanks(tab, hard_part)[..5] == [
    "B5 has no fingering",
    "C6 has no fingering",
    "C♯6 blow normally",
    "D6 blow normally",
    "E♭6 has no fingering",
  ]
}

test "each hole shows how far a hard breath is from the octave of the note that it names" {
  tab = open_pattern(:tin)
  expect tab.texts(css(".hard-cents")) == ["−86¢", "−46¢", "−28¢", "−13¢", "−14¢", "−11¢"]
  move_hole(tab, 3, 1537)
  expect tab.texts(css("#hole-2 text")) == ["A5", "+7¢", "−23¢"]
  expect tab.attribute(css("#hole-2"), "aria-description") == "−23¢ from its octave, blown hard"
}

test "while you hold Space, a card places the fingers, and your own breath is heard and marked" {
  tab = open_pattern(:tin)
  tab.key_down("space")
  tab.click(card_for("D6", part: hard_part))
  expect fingers_down(tab) == "xxxxxx" and heard(tab).starts_with("D5 ±0¢")
  expect marked(tab) == ["D5"]
  wait(1s)
  tab.key_down("shift")
  expect heard(tab).starts_with("D6 +1¢") and marked(tab) == ["D6"]
}
