import ./samples { Plan, drilled, fingers, tin_whistle }
import ./whistle { Whistle }

fn arranged(built: Whistle, tune: Tune) -> Arrangement {
  Compass(chart.try_every_fingering(built), 25, :closest).arrange(tune)
}

fn notes_heard(built: Whistle, steps: [Step]) -> List<Note> {
  steps.map(
    step => nearest_note(
      breath.blow(built, step.grip.fingering, breath.for_register(step.grip.register)).pitch
    )
  )
}

test "a score is read by letter, sharp and length" {
  expect read_note("C") == Written { semitones: 0, beats: 1 }
  expect read_note("d#3") == Written { semitones: 15, beats: 3 }
}

test "a tune that can't be played says which notes it lacks" {
  expect arranged(Whistle.plain(2655), :buns) == :lacking([76, 78])
  expect arranged(drilled(2655, [(2180, 32)]), :buns) == :lacking([78])
}

test "a tin whistle plays a scale, with its top note blown hard" {
  :playable(steps) = arranged(tin_whistle(), :world) else panic("it has a major scale")
  expect notes_heard(tin_whistle(), steps[..8]) == [86, 85, 83, 81, 79, 78, 76, 74]
  expect steps[0].grip.register == :upper and steps[0].time == 600ms
}

test "whatever is playable keeps the tune's intervals" (plan: Plan, preference: Preference) {
  built = plan.build()
  compass = Compass(chart.try_every_fingering(built), 40, preference)
  for tune in Tune.all {
    :playable(steps) = compass.arrange(tune) else continue
    written = tune.score.words().list().map(word => read_note(word).semitones)
    heard = notes_heard(built, steps)
    expect heard.map(note => note - heard[0]) == written.map(note => note - written[0])
  }
}

test "a tune is found even if its notes are all more than an octave above the lowest" {
  notes: List<Note> = [67, 81, 83, 85]
  trials = notes.map(note => Trial { fingering: [], pitch: 100 * note, overblown: 0 })
  expect Compass(trials, 25, :closest).arrange(:buns) is :playable(_)
}

test "a tune isn't locked on a whistle that has its notes over two octaves up" {
  built = drilled(3281, [(1027, 40), (1376, 38), (2216, 27), (2321, 36)])
  arrangement = Compass(chart.try_every_fingering(built), 40, :closest).arrange(:buns)
  :playable(steps) = arrangement else panic("it has B6, C♯7 and E♭7")
  expect notes_heard(built, steps[..3]) == [99, 97, 95]
}

// The easiest grip for D6, of fingerings that are this many cents from it at each breath.
fn easiest_of(ways: [(Str, Int, Int)]) -> (Text, Register)? {
  trials = ways.map(((spelling, normal, hard)) => Trial {
    fingering: fingers(spelling),
    pitch: 8600 + normal,
    overblown: 8600 + hard,
  })

  easiest_grip(trials, 86, 25).map(grip => (fingering.spelled(grip.fingering), grip.register))
}

test "Easiest goes by oddness, then breath, then closeness, and then the first hole to differ" {
  expect easiest_of([("oxo", 0, 1200), ("xxx", -1200, 25)]) == ("●●●", :upper)
  expect easiest_of([("oxo", 0, 1200), ("xxx", -1200, 26)]) == ("○●○", :lower)
  expect easiest_of([("xxx", -1200, 0), ("ooo", 25, 1200)]) == ("○○○", :lower)
  expect easiest_of([("xoo", -9, 1200), ("ooo", 8, 1200)]) == ("○○○", :lower)
  expect easiest_of([("ooo", 8, 1200), ("xoo", -8, 1200)]) == ("●○○", :lower)
  expect easiest_of([("ooo", 26, -26)]) is none
}

test "the preference changes no key and no lock" (plan: Plan, tolerance: Tolerance) {
  built = plan.build()
  trials = chart.try_every_fingering(built)
  (near, easy) = (Compass(trials, tolerance, :closest), Compass(trials, tolerance, :easiest))
  for tune in Tune.all {
    match (near.arrange(tune), easy.arrange(tune)) {
      (:playable(a), :playable(b)) => expect notes_heard(built, a) == notes_heard(built, b)
      (a, b) => expect a == b
    }
  }
}
