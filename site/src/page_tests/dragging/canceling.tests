// A drag that's canceled leaves the whistle as it was, on the bench and as saved.
import test_tabs { BrowserTab, css, open_tab }
import ../helpers { Pointer, aim_at, drill_at, holes, on_bench, open_for, slider_values, storage }

with test_tabs

// Moves the mouse to some share of the way along a slider.
fn point_along(tab: BrowserTab, slider: Str, share: F64) {
  box = tab.bounding_box(slider)
  tab.point_at(slider, box.width * share, box.height / 2.0)
}

fn drag_and_escape(tab: BrowserTab, slider: Str) {
  before = on_bench(tab)
  point_along(tab, slider, 0.35)
  tab.pointer_down()
  point_along(tab, slider, 0.7)
  expect on_bench(tab) != before
  tab.press("escape")
  point_along(tab, slider, 0.85)
  tab.pointer_up()
}

test "after Escape, the rest of a drag of Tube changes nothing" {
  tab = open_tab("/")
  drag_and_escape(tab, "Tube")
  expect tab.value("Tube") == "2655" and tab.is_disabled("Undo")
  tab.reload()
  expect tab.value("Tube") == "2655"
}

test "after Escape, the rest of a drag of Position or Width changes nothing" {
  tab = open_tab("/")
  drill_at(tab, 218.0)
  drag_and_escape(tab, each("Position", "Width"))
  expect holes(tab) == ["6.4 mm wide at 218.0 mm, E5 +7¢"]
  tab.click("Undo")
  expect on_bench(tab) == "2655" and tab.is_disabled("Undo")
}

test "letting go of a canceled slider over the brass drills nothing" {
  tab = open_tab("/")
  point_along(tab, "Tube", 0.7)
  tab.pointer_down()
  tab.press("escape")
  aim_at(tab, 218.0)
  tab.pointer_up()
  expect on_bench(tab) == "2655" and tab.is_disabled("Undo")
}

test "a slider still has the keys after Escape, whether or not that canceled a drag" {
  tab = open_tab("/")
  drag_and_escape(tab, "Tube")
  for length in ["2656", "2657"] {
    tab.press("right")
    tab.press("escape")
    expect tab.is_focused("Tube") and tab.stored(:local, "whistle") == length
  }
}

test "a slider whose drag was canceled doesn't take the focus when it comes back for another hole" {
  tab = open_tab("/")
  drill_at(tab, 218.0)
  drag_and_escape(tab, each("Position", "Width"))
  for button in ["Plug", "Drill a hole"] { tab.click(button) }

  expect tab.is_visible("Position") and tab.is_focused("Drill a hole")
}

// A mouse or a finger, which stays level with the middle of a control.
data Hand { tab: BrowserTab, control: Text, pointer: Pointer }

// `right` is in pixels from the control's middle.
fn Hand.move(self, right: F64) {
  box = @tab.bounding_box(@control)
  (x, y) = (box.width / 2.0 + right, box.height / 2.0)
  if @pointer == :finger { @tab.finger_move(@control, x, y) } else { @tab.point_at(@control, x, y) }
}

fn Hand.press(self) {
  box = @tab.bounding_box(@control)
  if @pointer == :finger {
    return @tab.finger_down(@control, box.width / 2.0, box.height / 2.0)
  }

  @move(0.0)
  @tab.pointer_down()
}

fn Hand.lift(self) {
  if @pointer == :finger { @tab.finger_up() } else { @tab.pointer_up() }
}

// All that a drag could change.
fn whistle_and_storage(tab: BrowserTab) -> (Text, List<Text>, List<(Text, Text?)>) {
  (on_bench(tab), slider_values(tab), storage(tab))
}

test "a canceled drag of any control changes nothing more, and the next one works" {
  set_time_limit(6m)
  (pointer, keys) = (each(Pointer.mouse, Pointer.finger), each("escape", "ctrl+z"))
  tab = open_for(pointer, "/")
  tab.click("Drill a hole")
  whistle = on_bench(tab)
  for control in ["Tube", "Position", "Width", css(".hole .opening")] {
    hand = Hand { tab, control, pointer }
    before = whistle_and_storage(tab)
    hand.press()
    hand.move(-30.0)
    expect on_bench(tab) != whistle
    tab.press(keys)
    for right in [-45.0, 40.0] {
      hand.move(right)
      expect whistle_and_storage(tab) == before
    }

    hand.lift()
    expect whistle_and_storage(tab) == before

    // The next drag goes as far as it can, and is saved as one step.
    hand.press()
    for right in [-30.0, 200.0] { hand.move(right) }

    hand.lift()
    expect on_bench(tab) != whistle and tab.stored(:local, "whistle") == on_bench(tab)
    tab.press("ctrl+z")
    expect whistle_and_storage(tab) == before
  }

  tab.press("ctrl+z")
  expect on_bench(tab) == "2655" and tab.is_disabled("Undo")
}
