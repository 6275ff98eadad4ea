import ./samples { Plan, drilled }

test "there's a place for each of seven holes, on any tube" (plan: Plan) {
  var built = plan.build()
  while built.holes.size < 7 {
    position = next_place(built, 32) else panic("there's room")
    _ = built.drill(Hole { position, radius: 32 })
  }

  expect next_place(built, 32) is none
}

test "tuning slides a hole to its note, and then leaves it there" {
  var built = drilled(2655, [(2155, 32)])
  tune(edit built, 0)
  expect pitch_at(built, 0) == 7600
  tuned = built
  tune(edit built, 0)
  expect built == tuned
}

test "tuning never takes a hole further from its note" (plan: Plan) {
  var built = plan.build()
  if built.holes.is_empty() { return }
  before = pitch_at(built, 0)
  tune(edit built, 0)
  note = nearest_note(before)
  expect cents_from(note, pitch_at(built, 0)).abs() <= cents_from(note, before).abs()
}
