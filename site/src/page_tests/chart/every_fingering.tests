// The list of every fingering. keys/space.tests works its filters from the keyboard.
import test_tabs { css, in_row, open_tab }
import ../helpers { checkbox, drill_at, fingers_down, heard, open_pattern }

with test_tabs

test "the list has every fingering in order of pitch, and plays one that isn't charted" {
  tab = open_tab("/")
  tab.click("Show the list")
  expect tab.texts(css("tbody tr")) == ["No holes D5 ±0¢ 587.3 Hz D6 ±0¢ Plain Yes"]
  drill_at(tab, 218.0)
  drill_at(tab, 186.0)
  expect tab.texts(css("tbody tr")) == [
    "●● D5 −1¢ 587.0 Hz D6 −3¢ Plain Yes",
    "●○ E5 +6¢ 661.5 Hz E6 −8¢ Plain Yes",
    "○● F♯5 +2¢ 740.8 Hz F6 +7¢ Odd Yes",
    "○○ F♯5 +33¢ 754.2 Hz F♯6 +6¢ Plain No",
  ]
  tab.click("covered: none")
  expect heard(tab) == "F♯5 +33¢ 754.2 Hz"
}

test "each row of the list speaks its fingering, and plays it at either breath" {
  set_time_limit(120s)
  tab = open_tab("/?whistle=2655_1860-32_2180-32")
  tab.click("Show the list")
  for (drawn, fingers, spoken, normal, hard) in [
    ("●●", "xx", "1, 2", "D5 −1¢", "D6 −3¢"),
    ("●○", "xo", "1", "E5 +6¢", "E6 −8¢"),
    ("○●", "ox", "2", "F♯5 +2¢", "F6 +7¢"),
    ("○○", "oo", "none", "F♯5 +33¢", "F♯6 +6¢"),
  ] {
    expect tab.texts("covered: {spoken}") == [drawn]
    tab.click("covered: {spoken}")
    expect heard(tab).starts_with(normal) and fingers_down(tab) == fingers
    tab.click(in_row(drawn, "{hard} covered: {spoken}, blown hard"))
    expect heard(tab).starts_with(hard) and fingers_down(tab) == fingers
  }
}

test "a filtered list plays its own rows, and follows the tolerance" {
  tab = open_pattern(:tin)
  tab.click("Show the list")
  for (filter, choice) in [("Kind", "Odd"), ("Charted", "Yes")] {
    for control in ["Filter by {filter}", checkbox(choice), css(".catalog h2")] {
      tab.click(control)
    }
  }

  cells = css("tbody td:nth-child(-n + 3)")
  expect tab.texts(cells).join(" ") == "●●○●●● G♯5 +6¢ ●○●●●○ B♭5 −15¢ ○●○●●● C6 −4¢"
  tab.click(css("tbody tr:first-child .overblown"))
  expect fingers_down(tab) == "xxoxxx" and heard(tab).starts_with("A6 +47¢")
  tab.click("±10¢")
  expect tab.texts(cells).join(" ") == "●●○●●● G♯5 +6¢ ○●○●●● C6 −4¢"
}
