// The mark on a sheet passes a note only when the player has played it.
import test_tabs { BrowserTab, css, wait }
import ../helpers {
  card_for, drawn_in, heard, marked_note, move_hole, open_pattern, play, point_at_breath,
  sheet_notes, silence,
}

with test_tabs

fn learn_buns() -> BrowserTab {
  tab = open_pattern(:tin)
  tab.click("Learn it: Hot Cross Buns")
  tab
}

// The next five notes after these are all D5.
fn play_first_five(tab: BrowserTab) {
  for fingers in ["xxxxoo", "xxxxxo", "xxxxxx", "xxxxoo", "xxxxxo"] { play(tab, fingers, 300ms) }
}

fn told(tab: BrowserTab) -> Text { tab.texts(css("#lesson-news[role=status]")).join("") }

test "only the right note, held for long enough by the player, moves the mark" {
  set_time_limit(120s)
  tab = learn_buns()
  expect sheet_notes(tab).size == 17 and sheet_notes(tab)[..3] == ["F♯5", "E5", "D5"]
  play(tab, "xxxooo", 1s)
  for _ in 0..2 { play(tab, "xxxxoo", 150ms) }

  play(tab, "xxxxoo", 1s, with_shift: true)
  tab.click(card_for("F♯5"))
  wait(1s)
  tab.click("Hot Cross Buns Hear it")
  wait(8s)
  expect heard(tab) == silence and marked_note(tab) == 1
  play(tab, "xxxxox", 300ms)
  expect marked_note(tab) == 2
  play(tab, "xxxooo", 1s)
  expect marked_note(tab) == 2
  tab.click("±10¢")
  expect marked_note(tab) == 1
  play(tab, "xxxxox", 300ms)
  expect marked_note(tab) == 1
}

test "a repeated note needs a new breath, and the last note ends the tune" {
  set_time_limit(3m)
  tab = learn_buns()
  play_first_five(tab)
  expect sheet_notes(tab)[5..10].all(note => note == "D5")
  play(tab, "xxxxxx", 3s)
  expect marked_note(tab) == 7
  play(tab, "xxxxxx", 300ms)
  for number in 8..=17 {
    expect marked_note(tab) == number
    play(tab, drawn_in(tab, "#notes [aria-current=true]"), 300ms)
  }

  expect tab.texts(css("#sheet .message strong")) == ["You played it!"]
    and told(tab) == "You played it!"
  tab.click("Start again")
  expect marked_note(tab) == 1 and tab.is_focused(css("#sheet"))
}

test "a change of fingering within the tolerance doesn't break a note" {
  tab = learn_buns()
  for key in ["s", "d", "f", "j", "space"] { tab.key_down(key) }

  wait(150ms)
  tab.key_down("l")
  wait(49ms)
  expect heard(tab).starts_with("F♯5 −23¢") and marked_note(tab) == 1
  wait(1ms)
  expect marked_note(tab) == 2
}

test "the pad counts, by the pitch that its breath bends the note to" {
  tab = learn_buns()
  for hole in 1..=4 { tab.click("Cover hole {hole}") }

  for (percent, mark) in [(3.0, 1), (15.0, 2)] {
    point_at_breath(tab, percent)
    tab.pointer_down()
    wait(1s)
    expect heard(tab).starts_with("F♯5 −") and marked_note(tab) == mark
    tab.pointer_up()
  }
}

test "the player's breath doesn't count until the page has stopped blowing" {
  tab = learn_buns()
  if each(true, false) { tab.click("Keep blowing") } else { tab.key_down("space") }
  tab.click(card_for("F♯5"))
  wait(1090ms)
  expect marked_note(tab) == 1
  wait(20ms)
  expect marked_note(tab) == 2
}

test "under a steady breath, a lifted finger parts a repeated note, but a card's puff doesn't" {
  set_time_limit(120s)
  tab = learn_buns()
  play_first_five(tab)
  tab.click("Keep blowing")
  for _ in 0..2 {
    tab.click(card_for("D5"))
    wait(3s)
    expect marked_note(tab) == 7
  }

  for _ in 0..2 { tab.click("Cover hole 6") }

  wait(3s)
  expect marked_note(tab) == 8
}

test "a change of whistle, tolerance, switch or tune sends the mark back, and nothing else does" {
  set_time_limit(3m)
  tab = learn_buns()
  for change in 0..5 {
    play(tab, "xxxxoo", 300ms)
    tab.press_in("Hole 1", "enter")
    tab.press("escape")
    for part in ["#sheet", ".chart"] { tab.click(css("{part} [aria-pressed=true]")) }

    expect marked_note(tab) == 2
    match change {
      0 => move_hole(tab, 1, 1134)
      1 => tab.click("Undo")
      2 => tab.click("±40¢")
      3 => tab.click(css("#sheet button", text: "Easiest"))
      else => tab.click("Learn it: Ode to Joy")
    }

    expect marked_note(tab) == 1
  }
}

test "a tune that locks starts from its first note when it's playable again" {
  set_time_limit(120s)
  tab = open_pattern(:tin)
  tab.click("±40¢")
  tab.click("Learn it: Für Elise")
  play(tab, "xxxoxo", 300ms, with_shift: true)
  expect marked_note(tab) == 2
  tab.click("±25¢")
  expect told(tab) == "Needs F6"
  move_hole(tab, 3, 1537)
  expect marked_note(tab) == 1
}

test "a screen reader is told each marked note, with its fingering and breath" {
  tab = open_pattern(:tin)
  expect told(tab) == ""
  tab.click("Learn it: Greensleeves")
  expect told(tab) == "B5 covered: 1, blown normally, note 1 of 18"
  play(tab, "xooooo", 300ms)
  expect told(tab) == "D6 covered: 1, 2, 3, 4, 5, 6, blown hard, note 2 of 18"
}
