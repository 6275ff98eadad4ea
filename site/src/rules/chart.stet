// The fingering chart, which comes from trying every fingering of a whistle.
import ./acoustics { Register, pitch_of }
import ./breath { Breath }
import ./fingering { Fingering, oddness }
import ./pitch { Note, Pitch, cents_from, nearest_note }
import ./whistle { Whistle }

// How many cents off a note a fingering may be. Under half a semitone, none can serve two notes.
pub type Tolerance = Int where 0 <= it < 50

// A fingering, with its pitch at normal breath and when it's blown hard.
pub data Trial { fingering: Fingering, pitch: Pitch, overblown: Pitch }

// A note is left blank if it has no trial. The others are close enough too, but weren't charted.
pub data Entry { note: Note, trial: Trial?, others: List<Trial> }

pub fn Trial.pitch_in(self, register: Register) -> Pitch {
  match register {
    :lower => @pitch
    :upper => @overblown
  }
}

pub fn try_every_fingering(whistle: Whistle) -> List<Trial> {
  claim terminates
  claim result.map(trial => trial.fingering) == fingering.all(whistle.holes.size)
  claim every trial in result { trial.pitch == pitch_of(whistle, trial.fingering, :lower) }
  claim every trial in result {
    trial.overblown == pitch_of(whistle, trial.fingering, :upper)
  }

  fingering.all(whistle.holes.size).map(fingering => Trial {
    fingering,
    pitch: pitch_of(whistle, fingering, :lower),
    overblown: pitch_of(whistle, fingering, :upper),
  })
}

// The trial that's nearest to a note, if it's near enough. A tie goes to the least odd fingering.
pub fn closest(trials: [Trial], note: Note, register: Register, tolerance: Tolerance) -> Trial? {
  claim (result is none) == every trial in trials { miss(trial, note, register) > tolerance }
  claim if result is some(best) {
    trials.has(best)
      and every trial in trials { miss(best, note, register) <= miss(trial, note, register) }
  }

  claim if result is some(best) {
    every trial in trials {
      if miss(trial, note, register) == miss(best, note, register) {
        oddness(best.fingering) <= oddness(trial.fingering)
      }
    }
  }

  best = try trials.min_by(trial => (miss(trial, note, register), oddness(trial.fingering)))
  if miss(best, note, register) > tolerance { return none }
  best
}

// Every trial that's near enough to a note, from the easiest to the hardest.
pub fn close_enough(
  trials: [Trial],
  note: Note,
  register: Register,
  tolerance: Tolerance,
) -> List<Trial> {
  claim is_permutation(result, trials.filter(trial => miss(trial, note, register) <= tolerance))

  trials
    .filter(trial => miss(trial, note, register) <= tolerance)
    .sorted_by(trial => difficulty(trial, note, register))
}

// The least odd comes first, then the closest, then the one that covers the first hole to differ.
fn difficulty(trial: Trial, note: Note, register: Register) -> (Size, Int, List<Bool>) {
  open_holes = trial.fingering.map(is_covered => not is_covered)
  (oddness(trial.fingering), miss(trial, note, register), open_holes)
}

fn miss(trial: Trial, note: Note, register: Register) -> Int {
  cents_from(note, trial.pitch_in(register)).abs()
}

// One part of the chart. It has an entry for each note that the trials reach in this register, and
// for at least an octave from the lowest.
pub fn entries(trials: [Trial], register: Register, tolerance: Tolerance) -> List<Entry> {
  claim terminates
  claim every entry in result {
    entry.trial == closest(trials, entry.note, register, tolerance)
  }

  claim every entry in result {
    identical(entry, entry_for(trials, entry.note, register, tolerance))
  }

  claim every i, entry in result { entry.note == result[0].note + i }
  claim every trial in trials {
    not result.is_empty()
      and result[0].note <= nearest_note(trial.pitch_in(register)) < result[0].note + result.size
  }

  // It runs from the lowest trial's note, and goes past the octave only as far as the highest's.
  claim if trials.is_empty() { result.is_empty() } else { result.size >= 13 }
  claim result.is_empty()
    or any trial in trials { nearest_note(trial.pitch_in(register)) == result[0].note }
  claim result.size <= 13 or any trial in trials {
    nearest_note(trial.pitch_in(register)) == result[0].note + result.size - 1
  }

  notes = trials.map(trial => nearest_note(trial.pitch_in(register)))
  lowest = notes.min() else return []
  highest = max(notes.max() else lowest, lowest + 12)
  List.filled_by(highest - lowest + 1, i => entry_for(trials, lowest + i, register, tolerance))
}

fn entry_for(trials: [Trial], note: Note, register: Register, tolerance: Tolerance) -> Entry {
  claim every other in result.others {
    trials.has(other)
      and other.fingering != result.trial?.fingering
      and miss(other, note, register) <= tolerance
  }

  claim every tried in trials {
    if miss(tried, note, register) <= tolerance { result.offers(tried.fingering) }
  }

  claim every way: Fingering {
    result.others.count(it => it.fingering == way) <= trials.count(it => it.fingering == way)
  }

  trial = closest(trials, note, register, tolerance)
  others = close_enough(trials, note, register, tolerance)
    .filter(other => other.fingering != trial?.fingering)
  Entry { note, trial, others }
}

spec fn Entry.offers(self, way: Fingering) -> Bool {
  @trial?.fingering == way or any other in @others { other.fingering == way }
}

// These are the chart's promises in a player's terms. They go by what's heard when any fingering at
// all is blown, at any normal breath or any hard one, and not by the trials.
pub proof fn chart_tells_the_truth(
  whistle: Whistle,
  register: Register,
  tolerance: Tolerance,
  other: Fingering,
  strength: Breath,
) {
  require other.size == whistle.holes.size
  require (register, breath.zone_of(strength)) is (:lower, :normal) | (:upper, :hard)

  spec trials = try_every_fingering(whistle)
  spec heard = breath.blow(whistle, other, strength).pitch

  claim trials.count(trial => trial.fingering == other) == 1
  claim every entry in entries(trials, register, tolerance) {
    match entry.trial {
      some(shown) => breath.blow(whistle, shown.fingering, strength).pitch
          == shown.pitch_in(register)
        and (shown.pitch_in(register) - 100 * entry.note).abs() <= tolerance
        and (shown.pitch_in(register) - 100 * entry.note).abs() <= (heard - 100 * entry.note).abs()
      none => (heard - 100 * entry.note).abs() > tolerance
    }
  }
}

// A fingering that's just as near to a note as the charted one is no plainer.
pub proof fn ties_go_to_the_plainest(
  whistle: Whistle,
  register: Register,
  tolerance: Tolerance,
  other: Fingering,
) {
  require other.size == whistle.holes.size

  spec heard = pitch_of(whistle, other, register)

  claim every entry in entries(try_every_fingering(whistle), register, tolerance) {
    if entry.trial is some(shown)
        and (shown.pitch_in(register) - 100 * entry.note).abs()
          == (heard - 100 * entry.note).abs() {
      oddness(shown.fingering) <= oddness(other)
    }
  }
}

// The chart spans an octave, and goes as low and as high as any fingering does.
pub proof fn chart_leaves_nothing_out(
  whistle: Whistle,
  register: Register,
  tolerance: Tolerance,
  other: Fingering,
) {
  require other.size == whistle.holes.size

  claim if try_every_fingering(whistle) returns trials {
    any trial in trials {
      trial.fingering == other and trial.pitch_in(register) == pitch_of(whistle, other, register)
    }
  }

  claim entries(try_every_fingering(whistle), register, tolerance).size >= 13
  claim if try_every_fingering(whistle) returns trials
      and entries(trials, register, tolerance) returns cards {
    cards[0].note <= nearest_note(pitch_of(whistle, other, register)) < cards[0].note + cards.size
  }
}

// A card is named after its pitch. So this is what keeps a name from being wrong, or shown twice.
pub proof fn each_card_is_its_own_note(whistle: Whistle, register: Register, tolerance: Tolerance) {
  spec cards = entries(try_every_fingering(whistle), register, tolerance)

  claim every entry in cards {
    if entry.trial is some(shown) { nearest_note(shown.pitch_in(register)) == entry.note }
  }

  claim every i, a in cards {
    every j, b in cards {
      if a.trial is some(first)
          and b.trial is some(second)
          and first.fingering == second.fingering {
        i == j
      }
    }
  }
}

// Any fingering at all is offered once for a note that it's close enough to, and never otherwise.
pub proof fn each_way_is_offered_once(
  whistle: Whistle,
  register: Register,
  tolerance: Tolerance,
  way: Fingering,
) {
  require way.size == whistle.holes.size

  spec heard = pitch_of(whistle, way, register)

  claim if try_every_fingering(whistle) returns trials {
    trials.count(it => it.fingering == way) == 1
      and any tried in trials { tried.fingering == way and tried.pitch_in(register) == heard }
  }

  claim if try_every_fingering(whistle) returns trials
      and entries(trials, register, tolerance) returns cards {
    every entry in cards {
      ((heard - 100 * entry.note).abs() <= tolerance) == entry.offers(way)
    }
  }

  claim if try_every_fingering(whistle) returns trials
      and entries(trials, register, tolerance) returns cards {
    every entry in cards {
      entry.others.count(it => it.fingering == way) <= 1
        and every other in entry.others { other.fingering != entry.trial?.fingering }
    }
  }
}

// Each of a card's others plays the pitch that it shows, and has the card's name.
pub proof fn others_tell_the_truth(whistle: Whistle, register: Register, tolerance: Tolerance) {
  claim every entry in entries(try_every_fingering(whistle), register, tolerance) {
    every shown in entry.others {
      heard = breath.blow(whistle, shown.fingering, breath.for_register(register)).pitch
      heard == shown.pitch_in(register) and nearest_note(heard) == entry.note
    }
  }
}
