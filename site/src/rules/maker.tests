import ./samples { Plan, drilled }

test "there's a place for each of seven holes, on any tube" (plan: Plan) {
  var built = plan.build()
  while built.holes.size < 7 {
    position = next_place(built, 32) else panic("there's room")
    _ = built.drill(Hole { position, radius: 32 })
  }

  expect next_place(built, 32) is none
}

test "tuning slides a hole to its note, and then leaves it there" {
  var built = drilled(2655, [(2155, 32)])
  tune(edit built, 0)
  expect pitch_at(built, 0) == 7600
  tuned = built
  tune(edit built, 0)
  expect built == tuned
}

test "tuning never takes a hole further from its note" (plan: Plan) {
  var built = plan.build()
  if built.holes.is_empty() { return }
  before = pitch_at(built, 0)
  tune(edit built, 0)
  note = nearest_note(before)
  expect cents_from(note, pitch_at(built, 0)).abs() <= cents_from(note, before).abs()
}

test "one press of Tune reaches a note that's over 15 mm away" {
  var built = drilled(3939, [(1894, 36)])
  expect pitch_at(built, 0) == 7646
  tune(edit built, 0)
  expect pitch_at(built, 0) == 7600 and built.holes[0].position > 1894 + 150
}

test "tuning any hole a second time changes nothing" (plan: Plan, pick: u8) {
  var built = plan.build()
  if built.holes.is_empty() { return }
  index = Int(pick) % built.holes.size
  tune(edit built, index)
  tuned = built
  tune(edit built, index)
  expect built == tuned
}

test "Tune reaches a note that lies beyond a stretch where the pitch turns away from it" {
  var built = drilled(3639, [(711, 44), (1358, 16), (2135, 37), (2218, 26), (3392, 48)])
  before = pitch_at(built, 0)
  tune(edit built, 0)
  expect pitch_at(built, 0) == 100 * nearest_note(before)
}

test "a place is found where the only room is less than a millimeter" {
  built = drilled(2000, List.filled_by(6, i => (745 + 220 * i, 55)))
  expect next_place(built, 32) is not none
}
