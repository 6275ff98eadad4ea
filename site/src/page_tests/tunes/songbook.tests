// Which tunes a whistle can play, and how the page plays them.
import test_tabs { BrowserTab, css, open_tab, wait }
import ../helpers { card_for, choose, drill_at, fingers_down, heard, open_pattern, silence }

with test_tabs

const buns = css(".songbook li:first-child .song")

fn open_with_three_notes() -> BrowserTab {
  tab = open_tab("/")
  drill_at(tab, 218.0)
  drill_at(tab, 190.0)
  tab
}

test "a tune is unlocked by drilling the notes that it says it needs" {
  tab = open_tab("/")
  expect tab.texts(buns) == ["Hot Cross Buns Needs E5, F♯5"]
  expect tab.is_visible("Your whistle can play 0 of 8.")
  drill_at(tab, 218.0)
  expect tab.texts(buns) == ["Hot Cross Buns Needs F♯5"]
  drill_at(tab, 190.0)
  expect tab.texts(buns) == ["Hot Cross Buns Hear it"]
  expect tab.is_visible("Your whistle can play 1 of 8.")
}

test "a tune is played on the whistle's own fingerings, and then ends" {
  tab = open_with_three_notes()
  tab.click(buns)
  wait(200ms)
  for (note, fingers) in [("F♯5", "oo"), ("E5", "xo"), ("D5", "xx")] {
    expect heard(tab).starts_with(note) and fingers_down(tab) == fingers
    wait(440ms)
  }

  wait(7s)
  expect heard(tab) == silence and tab.texts(buns) == ["Hot Cross Buns Hear it"]
}

test "a tune stops for its button, for the player, and for a change to the whistle" {
  tab = open_with_three_notes()
  for interruption in 0..6 {
    tab.click(buns)
    expect tab.texts(buns) == ["Hot Cross Buns Stop"]
    match interruption {
      0 => tab.click(buns)
      1 => tab.press("s")
      2 => tab.click("±40¢")
      3 => tab.click(card_for("D5"))
      4 => tab.click("Easiest")
      else => tab.click("Undo")
    }

    wait(1s)
    expect heard(tab) == silence and not tab.has_text(buns, "Stop")
  }
}

test "a tune goes by the chart's tolerance" {
  // This whistle's E is sharp, and is still over 10 cents sharp when it's blown hard.
  tab = open_tab("/?whistle=2655_1860-32_2130-32")
  expect tab.texts(buns) == ["Hot Cross Buns Hear it"]
  tab.click("±10¢")
  expect tab.has_text(buns, "Needs E")
}

test "a note above the chart is played by blowing hard" {
  tab = open_tab("/")
  choose(tab, "A tin whistle in D")
  tab.click(css(".song", showing: "Joy to the World"))
  expect heard(tab) == "D6 +1¢ 1175.3 Hz" and fingers_down(tab) == "xxxxxx"
}

test "the switch picks the fingerings that a tune is heard with, and changes no card or lock" {
  tab = open_pattern(:tin)
  before = tab.texts(css(".chart, .songbook ul"))
  for (preference, fingers) in [("Closest", "xxxoxo"), ("Easiest", "xxxxoo")] {
    expect tab.attribute("Closest", "aria-pressed") == "true"
    tab.click(preference)
    expect tab.texts(css(".chart, .songbook ul")) == before
    tab.click("Greensleeves Hear it")
    wait(190ms * 9)
    expect heard(tab).starts_with("F♯6") and fingers_down(tab) == fingers
  }
}
