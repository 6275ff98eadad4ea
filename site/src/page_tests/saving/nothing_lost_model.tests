// Nothing that someone makes is lost, whatever they do in any tab.
import random
import test_tabs { BrowserTab, open_tab }
import ../../rules/blueprint { Pattern }
import ../helpers { choose, on_bench, whistles_on_offer }

with test_tabs

type Deed = reshape | try_pattern | follow_link | undo | redo | reload

// For each step that Undo or Redo would take, whether it reshapes a whistle or swaps it for
// another.
data Visitor { tab: BrowserTab, past: List<Bool> = [], future: List<Bool> = [] }

// Returns whether the whistle on the bench was reshaped. Each turn makes a tube of a new length.
fn Visitor.do(edit self, deed: Deed, turn: Int) -> Bool {
  before = on_bench(@tab)
  match deed {
    :reshape => {
      @tab.type("Tube", "{3700 + turn}")
      @tab.press("enter")
    }
    :try_pattern => choose(@tab, Pattern.all[turn % Pattern.all.size].title)
    :follow_link => {
      @tab.visit("/?whistle={3000 + turn}_2000-30")
      @past = []
    }
    :undo => return take_step(@tab, "ctrl+z", edit @past, edit @future)
    :redo => return take_step(@tab, "ctrl+shift+z", edit @future, edit @past)
    :reload => {
      @tab.visit("/")
      (@past, @future) = ([], [])
      return false
    }
  }

  if on_bench(@tab) != before {
    @past.push(deed == :reshape)
    @future = []
  }

  deed == :reshape
}

fn take_step(tab: BrowserTab, keys: Str, edit from: List<Bool>, edit to: List<Bool>) -> Bool {
  tab.press(keys)
  is_reshaping = from.pop() else return false
  to.push(is_reshaping)
  is_reshaping
}

test "after any run of deeds in two tabs, the last version of each whistle can still be had" {
  set_time_limit(6m)
  var rng = random.new(each(1, 2, 3))
  var visitors = List.filled_by(2, _ => Visitor { tab: open_tab("/") })
  var made = Set<Text>()
  for turn in 0..40 {
    edit visitor = visitors[rng.below(2)]
    deed = if rng.below(4) == 0 { Deed.reshape } else { Deed.all[rng.below(Deed.all.size)] }
    before = on_bench(visitor.tab)
    if visitor.do(deed, turn) {
      made.swap_remove(before)
      made.add(on_bench(visitor.tab))
    }
  }

  for visitor in visitors { visitor.tab.close() }

  offered = whistles_on_offer() + Pattern.all.map(pattern => Text(pattern.text))
  expect made.size >= 3
  for whistle in made { expect offered.has(whistle) }
}
