// However a drag ends, what it leaves on the bench is saved.
import test_tabs { css, open_tab }
import ../helpers { on_bench }

with test_tabs

test "a slider's change is saved even if the touch is interrupted" {
  tab = open_tab("/")
  box = tab.bounding_box("Tube")
  tab.finger_down("Tube", box.width * 0.35, box.height / 2.0)
  tab.finger_move("Tube", box.width * 0.8, box.height / 2.0)
  tab.cancel_touch()
  shown = tab.value("Tube")
  tab.reload()
  expect tab.value("Tube") == shown
}

type Ending = lifted | interrupted | left_window | escaped | undone

test "however a drag of any control ends, the whistle that's shown is the one that's saved" {
  set_time_limit(3m)
  tab = open_tab("/")
  tab.click("Drill a hole")
  for control in ["Tube", "Position", "Width", css(".hole .opening")] {
    for ending in Ending.all {
      (before, box) = (on_bench(tab), tab.bounding_box(control))
      tab.finger_down(control, box.width / 2.0, box.height / 2.0)
      tab.finger_move(control, box.width / 2.0 - 30.0, box.height / 2.0)
      expect on_bench(tab) != before
      match ending {
        :lifted => {}
        :interrupted => tab.cancel_touch()
        :left_window => {
          tab.hide()
          tab.show()
        }
        :escaped => tab.press("escape")
        :undone => tab.press("ctrl+z")
      }

      if ending != :interrupted { tab.finger_up() }
      expect tab.stored(:local, "whistle") == on_bench(tab)
      if on_bench(tab) != before { tab.press("ctrl+z") }
      expect on_bench(tab) == before
    }
  }
}
