// Drilling a hole by clicking the brass.
import test_tabs { css, open_tab }
import ../helpers { aim_at, drill_at, hole_notes }

with test_tabs

test "the page starts with a plain tube, and a click drills the hole that was foretold" {
  tab = open_tab("/")
  expect tab.is_visible("Click the brass to drill your first hole")
  expect hole_notes(tab).is_empty()
  aim_at(tab, 218.0)
  expect tab.texts(css(".preview")) == ["E5 +7¢ at 218.0 mm"]
  drill_at(tab, 218.0)
  expect hole_notes(tab) == ["E5"] and tab.texts(css(".hole .cents")) == ["+7¢"]
}

test "a hole that doesn't fit is refused, with the reason" {
  tab = open_tab("/")
  drill_at(tab, 30.0)
  expect tab.is_visible("A hole has to fit on the bare brass.")
  drill_at(tab, 200.0)
  drill_at(tab, 207.0)
  expect tab.is_visible("That's too close to another hole.")
  expect hole_notes(tab).size == 1
  for i in 0..7 { drill_at(tab, 80.0 + 15.0 * F64(i)) }

  expect tab.is_visible("Seven holes is the most. Plug one to drill another.")
  expect hole_notes(tab).size == 7
}

test "a hole is drawn to scale, and in the same place in both pictures" {
  // This tube is 220 mm long and is drawn 880 wide from x = 100, so a millimeter is 4.
  tab = open_tab("/?whistle=2200_1500-30")
  expect tab.attribute(css(".opening"), "cx") == "700"
    and tab.attribute(css(".opening"), "r") == "12"
  expect tab.attribute(css(".finger"), "transform") == "translate(700 58)"
  expect (tab.attribute(css(".wall"), "d") else "").contains("H 688 M 712 58")
}

test "nothing that's done at random breaks the page" {
  set_time_limit(3m)
  tab = open_tab(each("/", "/?whistle=2000_615-15_665-15_1925-55"))
  tab.run_random_steps(60)
}
