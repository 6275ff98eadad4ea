import random
import ./blueprint { Pattern }
import ./second_method { carry_down }
import ./whistle { Hole }
import ./samples { Plan, drilled, fingers, from_bits, tin_whistle }

test "every pitch is within a cent of a resonance" (plan: Plan, bits: u8, register: Register) {
  built = plan.build()
  fingering = from_bits(bits, built)
  found = pitch_of(built, fingering, register)
  flat = carry_down(built, fingering, F64(found - 1)).pressure
  sharp = carry_down(built, fingering, F64(found + 1)).pressure
  expect flat * sharp <= 0.0
}

// Rounding to a whole cent accounts for half of one.
fn sounds_the_named_resonances(built: Whistle, fingering: [Bool]) -> Bool {
  (normal, hard) = second_method.sounded(built, fingering)
  (F64(pitch_of(built, fingering, :lower)) - normal).abs() < 0.51
    and (F64(pitch_of(built, fingering, :upper)) - hard).abs() < 0.51
}

test "each breath sounds the resonance that README.md names" (plan: Plan, bits: u8) {
  built = plan.build()
  expect sounds_the_named_resonances(built, from_bits(bits, built))
}

test "so does every fingering of every ready-made whistle" {
  set_time_limit(120s)
  built = each(Pattern.all).build()
  for bits in 0..1 << built.holes.size {
    expect sounds_the_named_resonances(built, from_bits(u8(bits), built))
  }
}

// Each of these has a resonance that's shut in at the foot, with a thousandth of its strength at
// the window.
test "the breath doesn't sound a resonance that a row of wide open holes shuts away" {
  built = blueprint.read(
    each(
      "3771_821-55_1214-55_1546-55_2019-55_2149-55_2304-55_2458-55",
      "3555_837-55_1037-55_1217-55_1511-55_1645-55_2008-55_2202-55",
      "3271_701-55_944-55_1202-55_1435-55_1653-55_1869-55_2144-55",
    )
  ) else panic("it can be drilled")

  expect sounds_the_named_resonances(built, fingers("ooooooo"))
}

// A generated plan seldom has this many wide holes, where a resonance is hardest to pin down.
test "nor does it on any other row of wide holes" (seed: u32) {
  var rng = random.new(seed)
  var built = Whistle.plain(4000)
  while built.holes.size < 7 {
    _ = built.drill(Hole { position: 655 + rng.below(1900), radius: 55 }) catch _ { continue }
  }

  expect sounds_the_named_resonances(built, fingers("ooooooo"))
}

// No whistle needed a higher one, in a search of four million.
test "two wide holes by the mouthpiece of a long tube sound its fourth resonance" {
  built = drilled(3958, [(656, 55), (806, 55)])
  expect lowest_driven(AirColumn(built, [false, false])).0 == 4
  expect sounds_the_named_resonances(built, [false, false])
}

test "a hard breath takes the resonance above the octave, where that's the nearer one" {
  expect pitch.describe(pitch_of(tin_whistle(), fingers("xoxxoo"), :upper)) == "C7 +38¢"
}

test "a hard breath always gives a higher note" (plan: Plan, bits: u8) {
  built = plan.build()
  fingering = from_bits(bits, built)
  expect pitch_of(built, fingering, :upper) > pitch_of(built, fingering, :lower)
}

test "opening a hole never lowers the lowest resonance" (plan: Plan, bits: u8, opened: u8) {
  built = plan.build()
  before = AirColumn(built, from_bits(bits, built)).resonance(1)
  after = AirColumn(built, from_bits(bits & ~opened, built)).resonance(1)
  expect after.wavenumber >= before.wavenumber * 0.999_99
}

test "a plain tube holds half a wave, and overblows by an exact octave" {
  // 345,000 / (2 × (300 + 24 + 4.27)) is 525.5 Hz.
  tube = Whistle.plain(3000)
  expect pitch_of(tube, [], :lower) == 7207
  expect pitch_of(tube, [], :upper) == 7207 + 1200
}

test "a tin whistle plays its scale, and its well-known cross fingerings" {
  spellings = [
    "xxxxxx", "xxxxxo", "xxxxoo", "xxxooo", "xxoooo", "xooooo", "oooooo", "xxoxxx", "oxxooo",
  ]
  in_register = spellings.map(spelling => pitch_of(tin_whistle(), fingers(spelling), :lower))
  expect in_register.map(found => pitch.name(found))
    == ["D5", "E5", "F♯5", "G5", "A5", "B5", "C♯6", "G♯5", "C6"]
  expect pitch.describe(pitch_of(tin_whistle(), fingers("xxxooo"), :upper)) == "G6 −13¢"
}

test "an open hole gets sharper as it widens, or nears the mouthpiece" {
  [usual, wider, nearer] = [(2000, 30), (2000, 40), (1900, 30)].map(hole => {
    pitch_of(drilled(2650, [hole]), [false], :lower)
  }) else panic("there are three")

  expect wider > usual and nearer > usual
}

test "a wide hole by the mouthpiece sounds the short pipe above it, and not the long one below" {
  expect pitch_of(drilled(2650, [(700, 50)]), [false], :lower) > 7400 + 1200
}

test "the wave is strong above the first open hole, and dies away below it" {
  wave = wave_of(tin_whistle(), fingers("xxoooo"), :lower)
  expect wave.pressure_at(74.0).abs() > 3.0 * wave.pressure_at(180.0).abs()
  expect wave.pressure_at(-24.0).abs() < 0.001 * wave.pressure_at(74.0).abs()
  overblown = wave_of(tin_whistle(), fingers("xxxxxx"), :upper)
  expect overblown.pressure_at(50.0) * overblown.pressure_at(200.0) < 0.0
}
