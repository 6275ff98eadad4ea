test "frequencies get their usual names" {
  expect describe(from_hertz(440.0)) == "A4 ±0¢"
  expect describe(from_hertz(261.63)) == "C4 ±0¢"
  expect describe(from_hertz(500.0)) == "B4 +21¢"
  expect describe(from_hertz(730.0)) == "F♯5 −24¢"
  expect in_hertz(7400) == "587.3 Hz"
}

type Audible = Int where 1600 <= it <= 13_500

test "a pitch comes back from its frequency" (pitch: Audible) {
  expect from_hertz(hertz(pitch)) == pitch
}
