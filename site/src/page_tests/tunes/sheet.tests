// A tune's sheet shows how to play it on the whistle that's on the bench.
import test_tabs { BrowserTab, css, wait }
import ../helpers {
  choose, drawn_in, fingers_down, heard, move_hole, open_pattern, sheet_notes, storage,
}

with test_tabs

fn fingerings(tab: BrowserTab) -> List<Text> {
  List.filled_by(sheet_notes(tab).size, i => drawn_in(tab, "#notes li:nth-child({i + 1})"))
}

test "Easiest changes one fingering of Greensleeves" {
  set_time_limit(120s)
  tab = open_pattern(:tin)
  tab.click("Learn it: Greensleeves")
  notes = sheet_notes(tab)
  expect notes.size == 18 and notes[..5] == ["B5", "D6+", "E6+", "F♯6+", "G6+"]
  expect tab.texts(css("#notes small"))[..5]
    == ["2 beats", "4 beats", "2 beats", "3 beats", "1 beat"]
  var wanted = fingerings(tab)
  expect wanted[3] == "xxxoxo"
  tab.click(css("#sheet button", text: "Easiest"))
  for i, note in notes {
    if note == "F♯6+" { wanted[i] = "xxxxoo" }
  }

  expect sheet_notes(tab) == notes and fingerings(tab) == wanted
  expect tab.name_of(css("#notes li:nth-child(4) .diagram")) == "covered: 1, 2, 3, 4, blown hard"
}

test "Hear it plays the sheet's notes, with its fingerings, breaths and lengths" {
  set_time_limit(120s)
  tab = open_pattern(:tin)
  tab.click(each("Closest", "Easiest"))
  tab.click("Learn it: Greensleeves")
  (drawn, lengths) = (fingerings(tab), tab.texts(css("#notes small")))
  tab.click("Greensleeves Hear it")
  wait(50ms)
  for i, note in sheet_notes(tab) {
    expect heard(tab).starts_with(note.replace("+", "")) and fingers_down(tab) == drawn[i]
    expect (tab.count(css("#cutaway.upper")) == 1) == note.ends_with("+")
    wait(190ms * (lengths[i][0].to_digit(10) else panic("it starts with a number")))
  }
}

test "a sheet says what its tune needs until that's playable again" {
  set_time_limit(120s)
  tab = open_pattern(:tin)
  tab.click("±40¢")
  tab.click("Learn it: Für Elise")
  expect sheet_notes(tab)[..2] == ["F♯6+", "F6+"]
  tab.click("±25¢")
  expect sheet_notes(tab).is_empty() and tab.texts(css("#sheet .message")) == ["Needs F6"]
  move_hole(tab, 3, 1537)
  expect sheet_notes(tab)[..2] == ["D7+", "C♯7+"]
  expect drawn_in(tab, "#notes li:nth-child(2)") == "oxxxoo"
  tab.click(css(".songbook button", text: "Easiest"))
  expect drawn_in(tab, "#notes li:nth-child(2)") == "oooxoo"
}

test "a sheet takes another's place, stays until it's closed, and then gives the focus back" {
  tab = open_pattern(:tin)
  tab.click("Learn it: Greensleeves")
  tab.press_in("Learn it: Hot Cross Buns", "enter")
  expect tab.is_focused(css("#sheet")) and sheet_notes(tab).size == 17
  tab.press("escape")
  if each(true, false) { choose(tab, "A plain tube") }
  expect tab.texts(css("#sheet h2")) == ["Hot Cross Buns"]
  tab.click("Close the sheet")
  expect tab.count(css("#sheet")) == 0 and tab.is_focused(css("#tune-buns"))
}

test "only a playable tune offers Learn it" {
  tab = open_pattern(:tin)
  expect tab.count(css("button", text: "Learn it")) == 7
  choose(tab, "A plain tube")
  expect tab.count(css("button", text: "Learn it")) == 0
}

test "the sheet, the switch and the open list aren't saved, and aren't steps for Undo" {
  tab = open_pattern(:plain)
  choose(tab, "A tin whistle in D")
  tab.reload()
  stored = storage(tab)
  for control in ["2 more for F♯5", "Easiest", "Learn it: Greensleeves"] { tab.click(control) }

  expect tab.is_disabled("Undo")
  expect storage(tab) == stored
  tab.reload()
  expect tab.count(css("#sheet, .others")) == 0
    and tab.attribute("Closest", "aria-pressed") == "true"
}
