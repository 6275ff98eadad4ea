// The fingering chart, which comes from trying every fingering of a whistle.
import ./acoustics { Register, pitch_of }
import ./breath { Breath }
import ./fingering { Fingering, oddness }
import ./pitch { Note, Pitch, cents_from, nearest_note }
import ./whistle { Whistle }

// How many cents off a note a fingering may be. Under half a semitone, none can serve two notes.
pub type Tolerance = Int where 0 <= it < 50

// A fingering, with its pitch at normal breath and when it's blown hard.
pub data Trial { fingering: Fingering, pitch: Pitch, overblown: Pitch }

// A note is left blank if it has no trial.
pub data Entry { note: Note, trial: Trial? }

pub fn Trial.pitch_in(self, register: Register) -> Pitch {
  match register {
    :lower => @pitch
    :upper => @overblown
  }
}

pub fn try_every_fingering(whistle: Whistle) -> List<Trial> {
  claim result.map(trial => trial.fingering) == fingering.all(whistle.holes.size)
  claim every trial in result { trial.pitch == pitch_of(whistle, trial.fingering, :lower) }
  claim every trial in result {
    trial.overblown == pitch_of(whistle, trial.fingering, :upper)
  }

  fingering.all(whistle.holes.size).map(fingering => Trial {
    fingering,
    pitch: pitch_of(whistle, fingering, :lower),
    overblown: pitch_of(whistle, fingering, :upper),
  })
}

// The trial that's nearest to a note, if it's near enough. A tie goes to the least odd fingering.
pub fn closest(trials: [Trial], note: Note, register: Register, tolerance: Tolerance) -> Trial? {
  claim (result is none) == every trial in trials { miss(trial, note, register) > tolerance }
  claim if result is some(best) {
    trials.has(best)
      and every trial in trials { miss(best, note, register) <= miss(trial, note, register) }
  }

  best = try trials.min_by(trial => (miss(trial, note, register), oddness(trial.fingering)))
  if miss(best, note, register) > tolerance { return none }
  best
}

fn miss(trial: Trial, note: Note, register: Register) -> Int {
  cents_from(note, trial.pitch_in(register)).abs()
}

// Has an entry for each note that the trials reach, and for at least an octave from the lowest.
pub fn entries(trials: [Trial], tolerance: Tolerance) -> List<Entry> {
  claim every entry in result {
    entry.trial == closest(trials, entry.note, :lower, tolerance)
  }

  claim every i, entry in result { entry.note == result[0].note + i }
  claim every trial in trials {
    not result.is_empty()
      and result[0].note <= nearest_note(trial.pitch) < result[0].note + result.size
  }

  notes = trials.map(trial => nearest_note(trial.pitch))
  lowest = notes.min() else return []
  highest = max(notes.max() else lowest, lowest + 12)
  List.filled_by(highest - lowest + 1, i => Entry {
    note: lowest + i,
    trial: closest(trials, lowest + i, :lower, tolerance),
  })
}

// These are the chart's promises in a player's terms. They go by what's heard when any fingering at
// all is blown at any normal breath, and not by the trials.
pub proof fn chart_tells_the_truth(
  whistle: Whistle,
  tolerance: Tolerance,
  other: Fingering,
  strength: Breath,
) {
  require other.size == whistle.holes.size and breath.zone_of(strength) == :normal

  spec trials = try_every_fingering(whistle)
  spec heard = breath.blow(whistle, other, strength).pitch

  claim trials.count(trial => trial.fingering == other) == 1
  claim every entry in entries(trials, tolerance) {
    match entry.trial {
      some(shown) => breath.blow(whistle, shown.fingering, strength).pitch == shown.pitch
        and (shown.pitch - 100 * entry.note).abs() <= tolerance
        and (shown.pitch - 100 * entry.note).abs() <= (heard - 100 * entry.note).abs()
      none => (heard - 100 * entry.note).abs() > tolerance
    }
  }
}
