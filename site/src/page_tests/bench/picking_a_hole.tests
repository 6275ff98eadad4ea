// A press on the bench takes hold of the hole that it's on.
import test_tabs { BrowserTab, css }
import ../../rules/blueprint { Pattern }
import ../helpers { Pointer, bench, open_for, picked, shown_whistle }

with test_tabs

fn press(tab: BrowserTab, pointer: Pointer, x: F64) {
  match pointer {
    :mouse => {
      tab.point_at(bench, x, 96.0)
      tab.pointer_down()
      tab.pointer_up()
    }
    :finger => {
      tab.finger_down(bench, x, 96.0)
      tab.finger_up()
    }
  }
}

test "a finger on the middle of a hole picks it, and not the next one" {
  // This tube is 220 mm long and is drawn 880 wide from x = 100, so a millimeter is 4.
  tab = open_for(:finger, "/?whistle=2200_1500-20_1560-20")
  press(tab, :finger, 700.0)
  expect picked(tab) == "Hole 1"
}

test "a finger or a mouse anywhere across a hole picks it, however crowded the holes are" {
  set_time_limit(3m)
  shape = each(
    "4000_615-15_665-15_715-15_805-55_895-15_3835-15_3925-55",
    "2000_655-55_745-15_835-55_965-55_1055-15_1105-15_1965-15",
    Pattern.tabor.text,
  )
  pointer = each(Pointer.finger, Pointer.mouse)
  tab = open_for(pointer, "/?whistle={shape}")
  built = shown_whistle(tab)

  // Going from hole to hole means that no press finds its hole already picked.
  for across in [-0.8, 0.0, 0.8] {
    for index, hole in built.holes {
      x = 100.0 + 880.0 * (F64(hole.position) + across * F64(hole.radius)) / F64(built.length)
      press(tab, pointer, x)
      expect picked(tab) == "Hole {index + 1}"
    }
  }

  expect shown_whistle(tab) == built
}

test "a finger that just misses a hole picks the nearest, and one that's well clear drills" {
  tab = open_for(:finger, "/?whistle=2200_1500-20_1600-20")
  for (x, hole) in [(674.0, 1), (722.0, 2), (718.0, 1), (766.0, 2)] {
    press(tab, :finger, x)
    expect picked(tab) == "Hole {hole}" and tab.count(css(".hole")) == 2
  }

  press(tab, :finger, 800.0)
  expect tab.count(css(".hole")) == 3
}

test "whichever hole a press picks, new or old, is the one that the keys act on" {
  set_time_limit(3m)
  pointer = each(Pointer.finger, Pointer.mouse)
  tab = open_for(pointer, "/?whistle=2200")

  // A new hole comes before, between and after the others, and takes the focus from each kind.
  for x in [700.0, 500.0, 700.0, 600.0, 900.0, 500.0, 400.0, 800.0] {
    press(tab, pointer, x)
    var wanted = shown_whistle(tab)
    index = wanted.holes.find_where(hole => F64(hole.position) == (x - 100.0) * 2.5)
      else panic("there's a hole where the press was")
    expect picked(tab) == "Hole {index + 1}"
    tab.press("up")
    wanted.resize(index, wanted.holes[index].radius + 1)
    expect shown_whistle(tab) == wanted
  }
}
