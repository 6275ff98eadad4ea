// Start from lists the last version of each whistle that wasn't thrown away, even when whistles
// keep taking each other's shapes. The model here knows a whistle by a name, and its shapes are
// tubes of a few lengths.
import random
import test_tabs { BrowserTab, css, open_tab }
import ../helpers { can_throw_away, choose, listed, on_bench, tenths }

with test_tabs

const plain = 2655
const lengths: List<Int> = [plain, 3000, 3100, 3200]

data Made { name: Int, length: Int }

// `made` has the last version of each whistle, newest first.
data Model { made: List<Made> = [], opens_with: Int = plain, names_given: Int = 0 }

// What a tab has on its bench, and how it came there. A row of the list can have several names.
type Arrival = changed | swapped | threw_away
data Shown { length: Int, names: List<Int>, arrival: Arrival = :swapped }
data Visitor { tab: BrowserTab, now: Shown, past: List<Shown> = [], future: List<Shown> = [] }

fn Model.row(self, length: Int) -> Shown {
  Shown { length, names: @made.filter(it => it.length == length).map(it => it.name) }
}

// If the whistle has since been made into something else, this is a new one, with a new name.
fn Model.reshape(edit self, name: Int?, from: Int, to: Int) -> Int {
  has_moved_on = @made.any(it => it.name == name and it.length != from)
  @names_given += 1
  new_name = if has_moved_on { @names_given } else { name else @names_given }
  @made.retain(it => it.name != new_name)
  if to != plain { @made.insert(0, Made { name: new_name, length: to }) }
  new_name
}

fn Model.arrive(edit self, from: Shown, edit to: Shown, arrival: Arrival) {
  @opens_with = to.length
  match arrival {
    :changed => to.names = [@reshape(from.names.first(), from.length, to.length)]
    :swapped | :threw_away => for i in reverse 0..to.names.size {
      to.names[i] = @reshape(to.names[i], to.length, to.length)
    }
  }
}

fn Model.is_saved(self, shown: Shown) -> Bool {
  @row(shown.length).names.any(name => shown.names.has(name))
}

fn Model.throw_away(edit self, shown: Shown) {
  @made.retain(it => it.length != shown.length or not shown.names.has(it.name))
}

fn Model.others(self, on_bench: Int) -> List<Int> {
  var found = List<Int>()
  for it in @made {
    if it.length != on_bench and not found.has(it.length) { found.push(it.length) }
  }

  found
}

fn Visitor.go_to(edit self, edit model: Model, take next: Shown) {
  if next.length == @now.length {
    if next.arrival == :swapped { model.opens_with = next.length }
    return
  }

  model.arrive(@now, edit next, copy next.arrival)
  @past.push(replace(edit @now, next))
  @future = []
}

type Deed = reshape | try_pattern | pick | throw_away | follow_link | undo | redo | reload

fn Visitor.do(edit self, edit model: Model, deed: Deed, length: Int) {
  match deed {
    :reshape => {
      @tab.type("Tube", "{length}")
      @tab.press("enter")
      @go_to(edit model, Shown { length, names: [], arrival: :changed })
    }
    :try_pattern => {
      choose(@tab, "A plain tube")
      @go_to(edit model, Shown { length: plain, names: [] })
    }
    :pick => if model.others(@now.length).has(length) {
      choose(@tab, css("[role=menuitem]", showing: "Yours, {length / 10}."))
      @go_to(edit model, model.row(length))
    }
    :throw_away => if model.is_saved(@now) {
      choose(@tab, "Throw this one away")
      model.throw_away(@now)
      @go_to(edit model, Shown { length: plain, names: [], arrival: :threw_away })
    }
    :follow_link => {
      @tab.visit("/?whistle={length}")
      @past = if length == model.opens_with { [] } else { [model.row(model.opens_with)] }
      (@now, @future) = (Shown { length, names: [] }, [])
    }
    :undo => {
      @tab.press("ctrl+z")
      var earlier = @past.pop() else return
      model.arrive(@now, edit earlier, @now.arrival)
      @future.push(replace(edit @now, earlier))
    }
    :redo => {
      @tab.press("ctrl+shift+z")
      var later = @future.pop() else return
      if later.arrival == :threw_away { model.throw_away(@now) }
      model.arrive(@now, edit later, copy later.arrival)
      @past.push(replace(edit @now, later))
    }
    :reload => {
      @tab.visit("/")
      (@now, @past, @future) = (model.row(model.opens_with), [], [])
    }
  }
}

// Reads "Yours, 300.0 mm: C5" as 3000.
fn length_in(row: Str) -> Int { tenths(row.words().list()[1]) }

// A reload clears what Undo knows, so the deeds that load the page are the rarest.
const deeds: List<Deed> = Deed.all + [:reshape, :reshape, :reshape, :pick, :undo, :undo, :redo]

test "after each deed in either of two tabs, the list has the last version of every whistle, once" {
  set_time_limit(6m)
  var rng = random.new(each(1, 2, 3))
  var model = Model {}
  var visitors = List.filled_by(2, _ => Visitor { tab: open_tab("/"), now: model.row(plain) })
  for _ in 0..60 {
    edit visitor = visitors[rng.below(3) / 2]
    visitor.do(edit model, deeds[rng.below(deeds.size)], lengths[rng.below(lengths.size)])
    expect visitor.tab.value("Tube") == "{visitor.now.length}"
    expect can_throw_away(visitor.tab) == model.is_saved(visitor.now)
    expect listed(visitor.tab).map(length_in) == model.others(visitor.now.length)
  }
}
