// Your whistles are still there after a reload, a pattern or a link, and Start from lists them.
import test_tabs { css, open_blank_tab, open_tab, role }
import ../helpers {
  choose, drill_at, hole_notes, listed, open_with_a_hundred_whistles, tally, whistles_on_offer,
}

with test_tabs

test "the whistle is still there after a reload, and so is an Undo" {
  tab = open_tab("/")
  drill_at(tab, 218.0)
  drill_at(tab, 186.0)
  tab.click("Undo")
  tab.reload()
  expect hole_notes(tab) == ["E5"]
}

test "a pattern replaces the whistle, and can be undone" {
  tab = open_tab("/")
  drill_at(tab, 218.0)
  choose(tab, "A tin whistle in D")
  expect hole_notes(tab) == ["C♯6", "B5", "A5", "G5", "F♯5", "E5"]
  expect tally(tab) == "64 fingerings tried · 10 notes found · 3 odd"
  tab.click("Undo")
  expect hole_notes(tab) == ["E5"]
}

test "a copied link shows the whistle to a friend, whose own is kept until they change it" {
  tab = open_tab("/")
  drill_at(tab, 218.0)
  tab.click("Copy link")
  query = (tab.copied() else "").cut('?').1 else ""
  expect query == "whistle=2655_2180-32"

  friend = open_blank_tab(browser: "friend")
  friend.store(:local, "whistle", "2655_1860-32")
  friend.visit("/?{query}")
  expect hole_notes(friend) == ["E5"] and friend.stored(:local, "whistle") == "2655_1860-32"
  friend.click("Undo")
  expect hole_notes(friend) == ["F♯5"]
  friend.click("Redo")
  drill_at(friend, 186.0)
  friend.reload()
  expect hole_notes(friend) == ["F♯5", "E5"]
}

test "a link with overlapping holes is refused, and damaged storage gives a plain tube" {
  tab = open_blank_tab()
  tab.store(:local, "whistle", "nonsense")
  tab.visit("/?whistle=2655_1800-30_1810-30")
  expect tab.is_visible("The whistle in that link is damaged.") and hole_notes(tab).is_empty()
}

test "a browser that can't save says so once" {
  tab = open_tab("/")
  tab.set_storage_full(true)
  for _ in 0..2 { tab.click("Drill a hole") }

  expect tab.count(css(".toast"), showing: "won't save") == 1 and hole_notes(tab).size == 2
}

test "of two tabs, the one that was changed last is saved, and neither disturbs the other" {
  first = open_tab("/")
  second = open_tab("/")
  drill_at(first, 218.0)
  drill_at(second, 186.0)
  expect hole_notes(first) == ["E5"] and hole_notes(second) == ["F♯5"]
  expect first.stored(:local, "whistle") == "2655_1860-32"

  // Playing and picking a hole aren't changes.
  first.press("space")
  first.click(css(".hole"))
  expect first.stored(:local, "whistle") == "2655_1860-32"
  first.press_in(css(".hole"), "up")
  second.reload()
  expect second.stored(:local, "whistle") == "2655_2180-33" and hole_notes(second) == ["E5"]
}

test "your whistle isn't lost when you try a pattern, or tinker with a friend's" {
  tab = open_tab("/")
  drill_at(tab, 218.0)
  if each(true, false) {
    choose(tab, "A tin whistle in D")
  } else {
    tab.visit("/?whistle=3000_2000-30")
    tab.press_in("Hole 1", "left")
  }

  tab.close()
  expect whistles_on_offer().has("2655_2180-32")
}

test "Start from lists your other whistles once each, newest first, and no earlier versions" {
  tab = open_blank_tab()
  tab.store(:local, "whistle", "2655_1860-32")
  tab.visit("/")
  other_tab = open_tab("/?whistle=3000")
  for _ in 0..2 { other_tab.click("Drill a hole") }

  tab.click("Start from")
  expect tab.texts(role(:menuitem))[7..] == ["Yours, 300.0 mm: C5 D5 E5"]
  tab.click("A plain tube")
  tab.click("Start from")
  expect tab.texts(role(:menuitem))[7..] == ["Yours, 300.0 mm: C5 D5 E5", "Yours, 265.5 mm: D5 F♯5"]
  tab.click("Yours, 300.0 mm: C5 D5 E5")
  expect hole_notes(tab) == ["E5", "D5"]
}

test "a saved whistle stays when another has its shape along the way" {
  tab = open_tab("/")
  for _ in 0..2 { tab.click("Drill a hole") }

  choose(tab, "A plain tube")
  for _ in 0..3 { tab.click("Drill a hole") }

  tab.reload()
  expect hole_notes(tab).size == 3 and listed(tab) == ["Yours, 265.5 mm: D5 E5 F♯5"]
}

test "a link that has a saved whistle's shape is another whistle" {
  tab = open_tab("/")
  drill_at(tab, 218.0)
  tab.visit("/?whistle=2655_2180-32")
  drill_at(tab, 186.0)
  expect listed(tab) == ["Yours, 265.5 mm: D5 E5"]
}

test "a friend's whistle isn't listed as yours just because Redo came back to it" {
  tab = open_tab("/?whistle=3000")
  tab.click("Undo")
  tab.click("Redo")
  tab.reload()
  expect tab.value("Tube") == "3000"
  choose(tab, "A plain tube")
  expect listed(tab).is_empty()
}

test "a whistle that couldn't be saved for a while is listed once, in its last version" {
  tab = open_tab("/")
  if each(true, false) { tab.click("Drill a hole") }
  tab.set_storage_full(true)
  while hole_notes(tab).size < 2 { tab.click("Drill a hole") }

  choose(tab, "A tin whistle in D")
  tab.set_storage_full(false)
  tab.click("Undo")
  tab.click("Redo")
  expect listed(tab) == ["Yours, 265.5 mm: D5 E5 F♯5"]
}

test "the oldest of a hundred whistles can be picked on a phone" {
  tab = open_with_a_hundred_whistles()
  tab.click("Start from")
  menu = tab.bounding_box(role(:menu))
  expect menu.y + menu.height <= 600.0 and menu.x + menu.width <= 340.0
  tab.click("Yours, 299.0 mm: C5")
  expect tab.value("Tube") == "2990"
}

test "a link that you've changed stays yours when Undo takes the change back" {
  tab = open_tab("/?whistle=3000_2000-30")
  tab.click("Lower")
  expect tab.value("Tube") == "3195"
  tab.click("Undo")
  expect tab.value("Tube") == "3000"
  choose(tab, "A plain tube")
  tab.reload()
  expect listed(tab) == ["Yours, 300.0 mm: C5 F5"]
}
