// Some old tunes, and how to play them on a particular whistle.
import ./acoustics { Register }
import ./breath
import ./chart { Tolerance, Trial, close_enough, closest }
import ./fingering { Fingering, oddness }
import ./pitch { Note, nearest_note }
import ./whistle { Whistle }

// In a score, a small letter is an octave above a capital, # sharpens, and a digit counts beats.
// The tunes are in order of how much they ask of a whistle.
pub table Tune | title: Str           | beat: Duration | score: Str {
  buns         | "Hot Cross Buns"     | 220ms          | "E2 D2 C4 E2 D2 C4 C C C C D D D D E2 D2 C4"
  lamb         | "Mary’s Little Lamb" | 300ms          | "E D C D E E E2 D D D2 E G G2 E D C D E E E E D D E D C4"
  joy          | "Ode to Joy"         | 190ms          | "E2 E2 F2 G2 G2 F2 E2 D2 C2 C2 D2 E2 D3 C C4"
  grace        | "Amazing Grace"      | 280ms          | "D2 G4 B G B4 A2 G4 E2 D4 D2 G4 B G B4 A2 d8"
  world        | "Joy to the World"   | 150ms          | "c4 B3 A G6 F2 E4 D4 C6 G2 A6 A2 B6 B2 c8"
  greensleeves | "Greensleeves"       | 190ms          | "A2 c4 d2 e3 f e2 d4 B2 G3 A B2 c3 B A2 G#3 F# G#2 A6"
  elise        | "Für Elise"          | 210ms          | "e d# e d# e B d c A3 C E A B3 E G# B c4"
  king         | "The Mountain King"  | 200ms          | "D E F G A F A2 G# E G#2 G D# G2 D E F G A F A d c A F A c4"
}

// A way to sound a note.
pub data Grip { fingering: Fingering, register: Register }

// Which grip to take for a note that has several.
pub table Preference | label: Str {
  closest            | "Closest"
  easiest            | "Easiest"
}

pub data Step { note: Note, grip: Grip, beats: Int, time: Duration }

pub type Arrangement = playable(steps: List<Step>) | lacking(notes: List<Note>)

// What a whistle can sound in either octave, and the note that it starts from.
pub type Compass { lowest: Note, grips: Map<Note, Grip> }

// A written note, in semitones above C.
data Written { semitones: Int, beats: Int }

pub fn Compass.new(trials: [Trial], tolerance: Tolerance, preference: Preference) -> Compass {
  // Each grip is a fingering that was tried, with a breath at which it's close enough to its note.
  claim every note, grip in result.grips { sounds(trials, grip, note, tolerance) }

  // It has just the notes that a fingering is close enough to, whatever the preference.
  claim every note: Note {
    result.grips.has(note) == is_in_reach(trials, note, tolerance)
  }

  lower = trials.map(trial => nearest_note(trial.pitch))
  reached = lower + trials.map(trial => nearest_note(trial.overblown))
  var grips = Map<Note, Grip>()
  for note in (reached.min() else 0)..=(reached.max() else 0) {
    invariant every passed: Note {
      if passed < note and is_in_reach(trials, passed, tolerance) { grips.has(passed) }
    }

    found = match preference {
      :closest => closest_grip(trials, note, tolerance)
      :easiest => easiest_grip(trials, note, tolerance)
    }

    if found is some(grip) { grips[note] = grip }
  }

  Compass { lowest: lower.min() else 0, grips }
}

// A note has the fingering on its card, from the chart's first part if it's in both.
fn closest_grip(trials: [Trial], note: Note, tolerance: Tolerance) -> Grip? {
  if closest(trials, note, :lower, tolerance) is some(trial) { return grip_of(trial, :lower) }
  grip_of(try closest(trials, note, :upper, tolerance), :upper)
}

fn easiest_grip(trials: [Trial], note: Note, tolerance: Tolerance) -> Grip? {
  claim (result is not none) == is_in_reach(trials, note, tolerance)
  claim if result is some(best) { sounds(trials, best, note, tolerance) }

  // No way to sound the note is less odd, and a hard breath is taken only to be less odd.
  claim every other: Grip {
    if sounds(trials, other, note, tolerance) {
      result is some(best)
        and (oddness(best.fingering), best.register == :upper)
          <= (oddness(other.fingering), other.register == :upper)
    }
  }

  normal = close_enough(trials, note, :lower, tolerance).map(trial => grip_of(trial, :lower))
  hard = close_enough(trials, note, :upper, tolerance).map(trial => grip_of(trial, :upper))
  (normal + hard).min_by(grip => (oddness(grip.fingering), grip.register == :upper))
}

fn grip_of(trial: Trial, register: Register) -> Grip {
  Grip { fingering: trial.fingering, register }
}

spec fn is_in_reach(trials: [Trial], note: Note, tolerance: Tolerance) -> Bool {
  any trial in trials {
    (trial.pitch - 100 * note).abs() <= tolerance
      or (trial.overblown - 100 * note).abs() <= tolerance
  }
}

spec fn sounds(trials: [Trial], grip: Grip, note: Note, tolerance: Tolerance) -> Bool {
  any trial in trials {
    trial.fingering == grip.fingering
      and (grip.register == :lower and (trial.pitch - 100 * note).abs() <= tolerance
        or grip.register == :upper and (trial.overblown - 100 * note).abs() <= tolerance)
  }
}

// Takes the lowest key that the whistle has all the notes for. If there's none, it names the fewest
// that are lacking in a key that starts in the first two octaves, where they're easiest to drill.
pub fn Compass.arrange(self, tune: Tune) -> Arrangement {
  // A tune is only locked if there's no key at all in which the whistle has its notes.
  claim every shift: Int {
    if every note in tune.written() { @grips.has(note.semitones + shift) } {
      result is :playable(_)
    }
  }

  claim if result is :playable(steps) {
    every step in steps { @grips.get(step.note) == step.grip }
  }

  written = tune.written()
  needed = written.map(note => note.semitones)
  bottom = needed.min() else 0
  shifts = @grips.keys().map(note => note - bottom)
  shift = shifts.filter(it => needed.all(semitones => @grips.has(semitones + it))).min() else {
    lacks = List.filled_by(2 * 12, i => @lacking(needed, @lowest + i - bottom))
    return :lacking(lacks.min_by(notes => notes.size) else panic("there are 24 keys"))
  }

  :playable(written.map(note => Step {
    note: note.semitones + shift,
    grip: @grips.get(note.semitones + shift) else panic("no note is lacking"),
    beats: note.beats,
    time: tune.beat * note.beats,
  }))
}

// A sheet's fingering, blown as it says, is close enough to the note that it names.
pub proof fn sheet_tells_the_truth(
  whistle: Whistle,
  tolerance: Tolerance,
  preference: Preference,
  tune: Tune,
) {
  claim if chart.try_every_fingering(whistle) returns trials
      and Compass.new(trials, tolerance, preference) returns compass
      and compass.arrange(tune) returns arrangement
      and arrangement is :playable(steps) {
    every step in steps {
      if breath.blow(
        whistle,
        step.grip.fingering,
        breath.for_register(step.grip.register),
      ) returns heard {
        (heard.pitch - 100 * step.note).abs() <= tolerance
      }
    }
  }
}

fn Compass.lacking(self, needed: [Int], shift: Int) -> List<Note> {
  var notes = List<Note>()
  for semitones in needed {
    note = semitones + shift
    if not @grips.has(note) and not notes.has(note) { notes.push(note) }
  }

  notes.sorted()
}

fn Tune.written(self) -> List<Written> { @score.words().list().map(word => read_note(word)) }

fn read_note(word: Str) -> Written {
  natural = "C D EF G A Bc d ef g a b".bytes.find(word[0]) else panic("a note starts with a letter")
  Written {
    semitones: if word.has('#') { natural + 1 } else { natural },
    beats: word[word.size - 1].to_digit(10) else 1,
  }
}
