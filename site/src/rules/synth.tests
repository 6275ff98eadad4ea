import ./chart
import ./samples { tin_whistle }

fn render(edit synth: Synth, seconds: F64) -> List<F64> {
  var block = List.filled((seconds * synth.sample_rate).to_int_clamped(0, 999_999), F32(0.0))
  synth.fill(edit block)
  block.map(sample => F64(sample))
}

fn peak(samples: [F64]) -> F64 { samples.map(sample => sample.abs()).max() else 0.0 }

// Counts the swings from well below zero to well above it, as a simple tuner would.
fn measure_hertz(samples: [F64], sample_rate: F64) -> F64 {
  threshold = peak(samples) / 4.0
  var rises = List<Int>(), is_low = false
  for at, sample in samples {
    if sample < -threshold { is_low = true }
    if sample > threshold and is_low {
      rises.push(at)
      is_low = false
    }
  }

  F64(rises.size - 1) * sample_rate / F64(rises[rises.size - 1] - rises[0])
}

test "the sound of each charted fingering measures as the pitch that's shown" {
  set_time_limit(120s)
  sample_rate = each(44_100.0, 48_000.0)
  var synth = Synth(sample_rate)
  for entry in chart.entries(chart.try_every_fingering(tin_whistle()), 25) {
    trial = entry.trial else continue
    synth.play(breath.blow(tin_whistle(), trial.fingering, breath.normal))
    _ = render(edit synth, 0.3)
    expect pitch.from_hertz(measure_hertz(render(edit synth, 0.5), sample_rate)) == trial.pitch
  }
}

test "it's silent until it's blown, and dies away afterward" {
  var synth = Synth(48_000.0)
  expect peak(render(edit synth, 0.1)) == 0.0
  synth.play(Tone { pitch: 7400, register: :lower, breath: breath.normal })
  expect peak(render(edit synth, 0.2)) > 0.1
  synth.play(none)
  _ = render(edit synth, 1.0)
  expect peak(render(edit synth, 0.1)) < 0.001
}

test "the hardest breath never clips, from the lowest note to beyond the highest" {
  var synth = Synth(each(16_000.0, 48_000.0))
  synth.play(Tone { pitch: each(6500, 8000, 9500, 11_500), register: :lower, breath: 100 })
  expect render(edit synth, 0.5).all(sample => sample.abs() < 0.8)
}
