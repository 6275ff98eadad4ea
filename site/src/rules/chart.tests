import ./samples { Plan, fingers, tin_whistle }

fn summary(built: Whistle, register: Register, tolerance: Tolerance) -> List<Text> {
  entries(try_every_fingering(built), register, tolerance).map(entry => {
    shown = entry.trial.map(trial => fingering.spelled(trial.fingering)) else "blank"
    "{pitch.note_name(entry.note)} {shown}"
  })
}

fn trial(spelling: Str, cents: Pitch) -> Trial {
  Trial { fingering: fingers(spelling), pitch: cents, overblown: cents + 1200 }
}

test "a tin whistle's chart has its scale and three odd fingerings" {
  expect summary(tin_whistle(), :lower, 20) == [
    "D5 ●●●●●●", "E♭5 blank", "E5 ●●●●●○", "F5 blank", "F♯5 ●●●●○○", "G5 ●●●○○○",
    "G♯5 ●●○●●●", "A5 ●●○○○○", "B♭5 ●○●●●○", "B5 ●○○○○○", "C6 ○●○●●●", "C♯6 ○○○○○○",
    "D6 blank",
  ]
}

test "blown hard, a tin whistle has the next octave, but for three notes" {
  part = summary(tin_whistle(), :upper, 25)
  expect part.size == 13
  expect [part[0], part[4], part[12]] == ["D6 ●●●●●●", "F♯6 ●●●○●○", "D7 ○●○○○○"]
  expect part.filter(entry => entry.ends_with("blank")) == ["E♭6 blank", "F6 blank", "A6 blank"]
}

test "a note at the edge of the tolerance is charted, and one a cent further is blank" {
  expect closest([trial("x", 7420)], 74, :lower, 20) is not none
  expect closest([trial("x", 7380)], 74, :lower, 20) is not none
  expect closest([trial("x", 7421), trial("o", 7379)], 74, :lower, 20) is none
}

test "a tie goes to the plainer fingering, but a cent nearer beats plainness" {
  plain = trial("xoo", 7405)
  expect closest([trial("xox", 7395), plain], 74, :lower, 20) == plain
  expect closest([plain, trial("xox", 7396)], 74, :lower, 20) == trial("xox", 7396)
}

test "no trials make no chart" {
  expect entries([], each(Register.lower, Register.upper), 20).is_empty()
}

test "no fingering is charted for two notes" (
  plan: Plan,
  register: Register,
  tolerance: Tolerance,
) {
  charted =
    entries(try_every_fingering(plan.build()), register, tolerance).filter_map(entry => entry.trial)
  expect Set.of(charted.map(found => found.fingering)).size == charted.size
}

test "the others go by oddness, then by closeness, and then by the first hole where they differ" {
  trials = [
    trial("oxxo", 7400), trial("oxoo", 7405), trial("xoxo", 7395), trial("ooxo", 7402),
    trial("xxoo", 7420), trial("xooo", 7421), trial("oxxx", 7401),
  ]
  entry = entries(trials, each(Register.lower, Register.upper), 20)[0]
  expect entry.trial == trials[0]
  expect entry.others.map(other => fingering.spelled(other.fingering))
    == ["●●○○", "○○●○", "●○●○", "○●○○", "○●●●"]
}
