import ./acoustics { Register }
import ./chart
import ./breath { Breath }
import ./samples { Plan, fingers, from_bits, tin_whistle }

fn render(edit synth: Synth, seconds: F64) -> List<F64> {
  var block = List.filled((seconds * synth.sample_rate).to_int_clamped(0, 999_999), F32(0.0))
  synth.fill(edit block)
  block.map(sample => F64(sample))
}

fn peak(samples: [F64]) -> F64 { samples.map(sample => sample.abs()).max() else 0.0 }

// Counts the swings from well below zero to well above it, as a simple tuner would.
fn measure_hertz(samples: [F64], sample_rate: F64) -> F64 {
  threshold = peak(samples) / 4.0
  var rises = List<Int>(), is_low = false
  for at, sample in samples {
    if sample < -threshold { is_low = true }
    if sample > threshold and is_low {
      rises.push(at)
      is_low = false
    }
  }

  F64(rises.size - 1) * sample_rate / F64(rises[rises.size - 1] - rises[0])
}

// Changes to a tone, lets it settle, and measures it.
fn measure_pitch(edit synth: Synth, tone: Tone) -> Int {
  synth.play(tone)
  _ = render(edit synth, 0.3)
  pitch.from_hertz(measure_hertz(render(edit synth, 0.5), synth.sample_rate))
}

test "the sound of each charted fingering measures as the pitch that's shown" {
  set_time_limit(120s)
  sample_rate = each(44_100.0, 48_000.0)
  var synth = Synth(sample_rate)
  register = each(Register.lower, Register.upper)
  for entry in chart.entries(chart.try_every_fingering(tin_whistle()), register, 25) {
    trial = entry.trial else continue
    tone = breath.blow(tin_whistle(), trial.fingering, breath.for_register(register))
    expect measure_pitch(edit synth, tone) == trial.pitch_in(register)
  }
}

test "a slur into the upper octave and back measures as the tuner shows it" {
  var synth = Synth(48_000.0)
  for (strength, shown) in [(breath.normal, "G5"), (breath.hard, "G6"), (breath.normal, "G5")] {
    tone = breath.blow(tin_whistle(), fingers("xxxooo"), strength)
    expect pitch.name(tone.pitch) == shown and measure_pitch(edit synth, tone) == tone.pitch
  }
}

table Device | sample_rate: F64 {
  headset    | 16_000.0
  laptop     | 44_100.0
  phone      | 48_000.0
  studio     | 96_000.0
}

test "any two notes in a row measure as their pitches, on any whistle and at any breath" (
  plan: Plan,
  first: (u8, Breath),
  second: (u8, Breath),
  device: Device,
) {
  set_time_limit(120s)
  built = plan.build()
  var synth = Synth(device.sample_rate)
  for (bits, strength) in [first, second] {
    tone = breath.blow(built, from_bits(bits, built), strength)
    expect measure_pitch(edit synth, tone) == tone.pitch
  }
}

test "it's silent until it's blown, and dies away afterward" {
  var synth = Synth(48_000.0)
  expect peak(render(edit synth, 0.1)) == 0.0
  synth.play(Tone { pitch: 7400, register: :lower, breath: breath.normal })
  expect peak(render(edit synth, 0.2)) > 0.1
  synth.play(none)
  _ = render(edit synth, 1.0)
  expect peak(render(edit synth, 0.1)) < 0.001
}

test "the hardest breath never clips, from the lowest note to beyond the highest" {
  var synth = Synth(each(16_000.0, 48_000.0))
  synth.play(Tone { pitch: each(6500, 8000, 9500, 11_500), register: :lower, breath: 100 })
  expect render(edit synth, 0.5).all(sample => sample.abs() < 0.8)
}

test "every breath can be heard, in either register" {
  var synth = Synth(48_000.0)
  synth.play(breath.blow(tin_whistle(), fingers("xxxooo"), each(1, 20, 45, 66, 67, 100)))
  expect peak(render(edit synth, 0.2)) > 0.02
}

// The browser asks for 128 samples at a time, where the other tests take them all at once.
test "the sound is the same however it's cut into blocks" {
  tone = breath.blow(tin_whistle(), fingers("xxxooo"), breath.normal)
  var whole = Synth(48_000.0), pieces = Synth(48_000.0)
  whole.play(tone)
  pieces.play(tone)
  for expected in render(edit whole, 0.16).chunks(128) {
    var block = [F32(0.0); 128]
    pieces.fill(edit block)
    expect block.map(sample => F64(sample)) == expected
  }
}
