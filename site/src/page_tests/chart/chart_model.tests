// Whatever is done to the whistle, the chart on the screen is the one for the holes on the screen.
import random
import test_tabs { BrowserTab, css }
import ../../rules/acoustics { Register, pitch_of }
import ../../rules/fingering { Fingering, oddness }
import ../../rules/pitch
import ../../rules/samples { from_bits }
import ../../rules/whistle { Length, Whistle }
import ../helpers { hard_part, holes, normal_part, open_pattern, shown_whistle }

with test_tabs

type Pick = Int where 0 <= it < 7
type Position = Int where 600 <= it <= 4000
type Radius = Int where 15 <= it <= 55

table Closeness | cents: Int {
  tight         | 10
  usual         | 25
  loose         | 40
}

type Change =
  | drill
  | move(Pick, Position)
  | widen(Pick, Radius)
  | tune(Pick)
  | plug(Pick)
  | cut(Length)
  | lower
  | higher
  | allow(Closeness)
  | undo
  | redo

fn make(tab: BrowserTab, change: Change) {
  match change {
    :drill => if tab.is_enabled("Drill a hole") { tab.click("Drill a hole") }
    :move(pick, position) => if select(tab, pick) {
      tab.type("Position", "{min(position, shown_whistle(tab).length)}")
    }
    :widen(pick, radius) => if select(tab, pick) { tab.type("Width", "{2 * radius}") }
    :tune(pick) => if select(tab, pick) { tab.click("Tune") }
    :plug(pick) => if select(tab, pick) { tab.click("Plug") }
    :cut(length) => tab.type("Tube", "{length}")
    :lower => if tab.is_enabled("Lower") { tab.click("Lower") }
    :higher => if tab.is_enabled("Higher") { tab.click("Higher") }
    :allow(closeness) => tab.click("±{closeness.cents}¢")
    :undo => tab.press("ctrl+z")
    :redo => tab.press("ctrl+shift+z")
  }
}

fn select(tab: BrowserTab, pick: Pick) -> Bool {
  count = holes(tab).size
  if count == 0 { return false }
  tab.press_in("Hole {pick % count + 1}", "enter")
  true
}

data Tried { fingers: Fingering, cents: Int }

fn try_all(built: Whistle, register: Register) -> List<Tried> {
  List.filled_by(1 << built.holes.size, bits => {
    fingers = from_bits(u8(bits), built)
    Tried { fingers, cents: pitch_of(built, fingers, register) }
  })
}

// The text of every card in a part, blank ones too, worked out without chart.stet.
fn expected_cards(tried: [Tried], other_part: [Tried], advice: Str, tolerance: Int) -> List<Text> {
  notes = tried.map(it => (it.cents + 50) / 100).sorted()
  count = max(notes[notes.size - 1] - notes[0], 12) + 1
  List.filled_by(count, i => {
    note = notes[0] + i
    is_in_other = expected_card(other_part, note, tolerance) is not none
    blank = "{pitch.note_name(note)} {if is_in_other { advice } else { "has no fingering" }}"
    expected_card(tried, note, tolerance) else blank
  })
}

fn Tried.miss(self, note: Int) -> Int { (@cents - 100 * note).abs() }

fn Tried.open_holes(self) -> List<Bool> { @fingers.map(is_covered => not is_covered) }

fn Tried.card(self, note: Int) -> Text {
  tag = if oddness(@fingers) > 0 { " odd" } else { "" }
  "{pitch.note_name(note)}{tag} {pitch.tuning(@cents)} {pitch.in_hertz(@cents)}"
}

fn closest_first(tried: [Tried], note: Int, tolerance: Int) -> List<Tried> {
  near = tried.filter(it => it.miss(note) <= tolerance)
  near.sorted_by(it => (it.miss(note), oddness(it.fingers), it.open_holes()))
}

fn expected_card(tried: [Tried], note: Int, tolerance: Int) -> Text? {
  closest_first(tried, note, tolerance).first().map(best => best.card(note))
}

// A card's list of others, with what a screen reader is told of each.
data Offer { title: Text, others: List<Text> }

fn expected_offers(tried: [Tried], register: Register, tolerance: Int) -> List<Offer> {
  offers = List.filled_by(128, note => {
    near = closest_first(tried, note, tolerance)
    others = near[min(1, near.size)..].sorted_by(
      it => (oddness(it.fingers), it.miss(note), it.open_holes())
    )
    Offer {
      title: "{pitch.note_name(note)}{if register == :upper { " blown hard" } else { "" }}",
      others: others.map(it => "{it.card(note)} {fingering.spoken(it.fingers, register)}"),
    }
  })

  offers.filter(offer => not offer.others.is_empty())
}

// Checks the list that was open, or opens another if that has closed. Returns the open one's title.
fn expect_list_follows(tab: BrowserTab, offers: [Offer], opened: Text?) -> Text? {
  expect tab.texts(css(".more")) == offers.map(offer => "{offer.others.size} more")
  var found = offers.first_where(offer => offer.title == opened)
  if found is none {
    expect tab.count(css(".others")) == 0
    longest = try offers.max_by(offer => offer.others.size)
    tab.click("{longest.others.size} more for {longest.title}")
    found = longest
  }

  shown = try found
  expect tab.count(css(".others button")) == shown.others.size
  for i, other in shown.others {
    expect tab.name_of(css(".others li:nth-child({i + 1}) button")) == other
  }

  shown.title
}

fn follow(changes: [Change]) {
  tab = open_pattern(:tabor)
  var tolerance = 25, opened: Text? = none
  for change in changes {
    make(tab, change)
    if change is :allow(closeness) { tolerance = closeness.cents }
    built = shown_whistle(tab)
    (normal, hard) = (try_all(built, :lower), try_all(built, :upper))
    expect tab.texts(css("{normal_part} > ol > li > .note-card"))
      == expected_cards(normal, hard, "blow hard", tolerance)
    expect tab.texts(css("{hard_part} > ol > li > .note-card"))
      == expected_cards(hard, normal, "blow normally", tolerance)
    offers = expected_offers(normal, :lower, tolerance) + expected_offers(hard, :upper, tolerance)
    opened = expect_list_follows(tab, offers, opened)
  }
}

test "the chart follows each kind of change" {
  set_time_limit(120s)
  follow([
    :widen(0, 50), :move(0, 1500), :drill, :allow(:loose), :tune(1), :cut(3300), :plug(2), :undo,
    :undo, :redo, :allow(:tight), :lower, :higher,
  ])
}

fn random_change(edit rng: random.Rng) -> Change {
  pick = rng.below(7)
  match rng.below(12) {
    0 | 1 => :drill
    2 => :move(pick, 600 + rng.below(3401))
    3 => :widen(pick, 15 + rng.below(41))
    4 => :tune(pick)
    5 => :plug(pick)
    6 => :cut(2000 + rng.below(2001))
    7 => :allow(Closeness.all[rng.below(3)])
    8 => :lower
    9 => :higher
    10 => :undo
    else => :redo
  }
}

// Opening a tab is slow, so this takes a few long runs and not hundreds of short ones.
test "the chart follows a long run of random changes" {
  set_time_limit(3m)
  var rng = random.new(each(1, 2, 3))
  follow(List.filled_by(48, _ => random_change(edit rng)))
}
