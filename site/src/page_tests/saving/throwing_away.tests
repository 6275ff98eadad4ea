// Throw this one away takes a whistle off your list, and Undo brings it back.
import test_tabs { BrowserTab, css, open_blank_tab, open_tab, role, wait }
import ../helpers {
  can_throw_away, choose, drill_at, listed, on_bench, open_with_a_hundred_whistles,
}

with test_tabs

const throw_away = "Throw this one away"
const first_row = "Yours, 265.5 mm: D5 E5"
const second_row = "Yours, 265.5 mm: D5 F♯5"

// The second is on the bench.
fn open_with_two_whistles() -> BrowserTab {
  tab = open_tab("/")
  drill_at(tab, 218.0)
  choose(tab, "A plain tube")
  drill_at(tab, 186.0)
  tab
}

test "a whistle that's thrown away leaves the plain tube and your others, and stays gone" {
  tab = open_with_two_whistles()
  choose(tab, throw_away)
  expect tab.is_visible("That whistle has been thrown away. Undo brings it back.")
  expect on_bench(tab) == "2655" and listed(tab) == [first_row]
  tab.reload()
  expect on_bench(tab) == "2655" and listed(tab) == [first_row]
}

test "Undo puts it back on the bench and in the list" {
  tab = open_with_two_whistles()
  choose(tab, throw_away)
  tab.click("Undo")
  expect on_bench(tab) == "2655_1860-32"
  tab.reload()
  expect on_bench(tab) == "2655_1860-32" and listed(tab) == [first_row]
  choose(tab, "A plain tube")
  expect listed(tab) == [second_row, first_row]
}

test "Redo throws it away again" {
  tab = open_with_two_whistles()
  choose(tab, throw_away)
  tab.click("Undo")
  tab.click("Redo")
  expect on_bench(tab) == "2655" and listed(tab) == [first_row]
  tab.reload()
  expect on_bench(tab) == "2655" and listed(tab) == [first_row]
}

test "a pattern or a link can't be thrown away until it's been changed" {
  tab = open_tab(each("/", "/?whistle=3000_2000-30"))
  expect not can_throw_away(tab)
  choose(tab, "A tin whistle in D")
  expect not can_throw_away(tab)
  tab.click("Undo")
  expect not can_throw_away(tab)
  tab.click("Drill a hole")
  expect can_throw_away(tab)
}

test "the menu keeps up with Undo while it's open" {
  tab = open_with_two_whistles()
  tab.click("Start from")
  tab.press("end")
  tab.press("ctrl+z")
  expect on_bench(tab) == "2655" and tab.is_disabled(throw_away)
  expect tab.texts(role(:menuitem))[7..] == [first_row]
  tab.press("escape")
  expect tab.is_focused("Start from")
}

test "another tab that shows it isn't disturbed, and saves it once it's changed" {
  first = open_tab("/")
  drill_at(first, 218.0)
  choose(open_tab("/"), throw_away)
  expect on_bench(first) == "2655_2180-32" and not can_throw_away(first)
  first.press_in("Hole 1", "left")
  third = open_tab("/")
  expect on_bench(third) == "2655_2175-32" and listed(third).is_empty()
}

test "a look-alike that you've just made goes alone, but a row that you've picked goes whole" {
  tab = open_tab("/")
  for _ in 0..3 {
    choose(tab, "A plain tube")
    drill_at(tab, 218.0)
  }

  choose(tab, throw_away)
  expect listed(tab) == [first_row]
  choose(tab, first_row)
  choose(tab, throw_away)
  expect listed(tab).is_empty()
}

test "a whistle that an earlier version of the page saved can be thrown away" {
  tab = open_blank_tab()
  has_list = each(true, false)
  tab.store(:local, "whistle", "2655_1860-32")
  if has_list {
    tab.store(:local, "whistles", "2655_1860-32 2655 2655_2180-32")
  }

  tab.visit("/")
  choose(tab, throw_away)
  tab.reload()
  expect on_bench(tab) == "2655" and listed(tab) == (if has_list { [first_row] } else { [] })
}

test "if the browser won't store the removal, the page says so each time, and the whistle stays" {
  tab = open_with_two_whistles()
  is_redone = each(false, true)
  if is_redone {
    choose(tab, throw_away)
    tab.click("Undo")
  }

  tab.set_storage_full(true)
  for _ in 0..2 {
    wait(10s)
    if is_redone { tab.click("Redo") } else { choose(tab, throw_away) }
    expect tab.count(css(".toast")) == 1
    expect tab.is_visible("This browser won't save the removal, so you still have this whistle.")
    expect on_bench(tab) == "2655_1860-32"
  }

  tab.reload()
  expect on_bench(tab) == "2655_1860-32" and listed(tab) == [first_row]
}

test "on a phone with a hundred whistles, the item is in reach without scrolling" {
  tab = open_with_a_hundred_whistles()
  tab.click("Start from")
  (menu, item) = (tab.bounding_box(role(:menu)), tab.bounding_box(throw_away))
  expect menu.y <= item.y and item.y + item.height <= menu.y + menu.height <= 600.0
}
