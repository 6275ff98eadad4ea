import ./chart
import ./pitch
import ./samples { Plan }

fn notes_of(pattern: Pattern) -> Text {
  entries = chart.entries(chart.try_every_fingering(pattern.build()), :lower, 10)
  entries
    .filter(entry => entry.trial is not none)
    .map(entry => pitch.note_name(entry.note))
    .join(" ")
}

test "a whistle comes back from its text" (plan: Plan) {
  expect read(write(plan.build())) == plan.build()
}

test "a damaged or impossible text is refused" {
  expect read(
    each(
      "",
      "x",
      "100",
      "2655_",
      "2655_1800",
      "2655_1800-99",
      "2655_1800-30_1810-30",
      "2655_2650-30",
    )
  ) is none
}

test "each pattern plays what its title says" {
  expect notes_of(:plain) == "D5"
  expect notes_of(:tabor).starts_with("D5 E5 F♯5 G5")
  for note in "C5 D5 E5 F5 G5 A5 B5".words() { expect notes_of(:puzzle).contains(note) }

  for note in "A4 C5 D5 E5 G5 A5".words() { expect notes_of(:pentatonic).contains(note) }

  expect notes_of(:tin) == "D5 E5 F♯5 G5 G♯5 A5 B5 C6 C♯6"
  expect notes_of(:chromatic) == "C5 C♯5 D5 E♭5 E5 F5 F♯5 G5 G♯5 A5 B♭5 B5 C6"
}
