// The example in README.md works exactly as it's shown.
import test_tabs { open_tab, wait }
import ./helpers { card_for, charted, heard, hole_notes, marked_note, sheet_notes, silence }

with test_tabs

test "a first whistle goes from the plain tube to three holes, their chart and a tune" {
  set_time_limit(120s)
  tab = open_tab("/")
  expect charted(tab) == ["D5 ±0¢ 587.3 Hz"]
  for _ in 0..3 {
    tab.click("Drill a hole")
    tab.click("Tune")
  }

  expect hole_notes(tab) == ["G5", "F♯5", "E5"]
  expect charted(tab)
    == ["D5 −2¢ 586.7 Hz", "E5 −1¢ 658.9 Hz", "F♯5 −1¢ 739.6 Hz", "G5 ±0¢ 784.0 Hz"]
  tab.click(card_for("E5"))
  expect heard(tab) == "E5 −1¢ 658.9 Hz"
  tab.click("Hot Cross Buns Hear it")
  expect heard(tab).starts_with("F♯5")
  wait(8s)
  expect heard(tab) == silence
  tab.click("Learn it: Hot Cross Buns")
  for played, (keys, note) in [(["s", "space"][..], "F♯5"), (["d"][..], "E5"), (["f"][..], "D5")] {
    expect marked_note(tab) == played + 1 and sheet_notes(tab)[played] == note
    for key in keys { tab.key_down(key) }

    wait(500ms)
    expect heard(tab).starts_with(note)
  }

  expect marked_note(tab) == 4
}
