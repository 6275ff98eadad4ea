// Makes the whistle's sound, a sample at a time: a nearly pure tone, the hiss of the breath ringing
// in the tube, and a small room.
import math { pi, tau }
import ./breath { Tone }
import ./pitch

// These are in seconds.
const attack_time = 0.012
const release_time = 0.03
const glide_time = 0.004
const chiff_time = 0.035
const echo_times: List<F64> = [0.0371, 0.0533, 0.0719, 0.0971]

const echo_feedback = 0.55
const echo_level = 0.06
const hiss_damping = 0.12

// A loop of past samples, which comes round again a little quieter.
data Echo { samples: List<F64>, at: Size = 0 }

pub type Synth {
  sample_rate: F64,
  echoes: List<Echo>,
  wanted_hertz: F64 = 440.0,
  wanted_level: F64 = 0.0,
  hertz: F64 = 440.0,
  level: F64 = 0.0,
  brightness: F64 = 0.0,
  phase: F64 = 0.0,
  // The puff of noise at the start of a note, which fades from 1 to 0.
  chiff: F64 = 0.0,
  noise_seed: u32 = 1,
  hiss_low: F64 = 0.0,
  hiss_band: F64 = 0.0,
}

pub fn Synth.new(sample_rate: F64) -> Synth {
  echoes = echo_times.map(seconds => Echo {
    samples: List.filled((seconds * sample_rate).to_int_clamped(1, 100_000), 0.0),
  })

  Synth { sample_rate, echoes }
}

// Changes to a tone, or fades out if there's none.
pub fn Synth.play(edit self, wanted: Tone?) {
  tone = wanted else {
    @wanted_level = 0.0
    return
  }

  hertz = pitch.hertz(tone.pitch)
  is_tongued = @wanted_level == 0.0
  if is_tongued { @hertz = hertz }
  if is_tongued or (hertz / @wanted_hertz - 1.0).abs() > 0.04 { @chiff = 1.0 }

  // The ear is keener in the upper octave, so that's held back a little.
  force = (F64(tone.breath) / F64(breath.strongest)).sqrt()
  @wanted_level = force * (if tone.register == :upper { 0.2 } else { 0.32 })
  @wanted_hertz = hertz
  @brightness = force
}

pub fn Synth.fill(edit self, edit block: [F32]) {
  for edit sample in block {
    dry = @next_sample()
    sample = F32(dry + echo_level * @reverberate(dry))
  }
}

fn Synth.next_sample(edit self) -> F64 {
  fade_time = if @wanted_level > @level { attack_time } else { release_time }
  @level = flushed(@level + (@wanted_level - @level) / (fade_time * @sample_rate))
  @hertz += (@wanted_hertz - @hertz) / (glide_time * @sample_rate)
  @chiff = flushed(@chiff - @chiff / (chiff_time * @sample_rate))
  @phase = (@phase + tau * @hertz / @sample_rate).floor_mod(tau)

  overtones = 0.14 * (2.0 * @phase).sin() + 0.12 * (3.0 * @phase).sin()
  @level * (@phase.sin() + @brightness * overtones + (1.0 + 4.0 * @chiff) * @next_hiss())
}

// White noise, most of which goes through a filter that rings at the note.
fn Synth.next_hiss(edit self) -> F64 {
  @noise_seed = @noise_seed *% 1_664_525 +% 1_013_904_223
  noise = F64(@noise_seed) / 2_147_483_648.0 - 1.0

  // The filter would run away if it were tuned near the sample rate.
  tuning = min(tau * @hertz / @sample_rate, pi / 3.0)
  @hiss_low += tuning * @hiss_band
  @hiss_band += tuning * (noise - @hiss_low - hiss_damping * @hiss_band)
  0.05 * @hiss_band + 0.008 * noise
}

fn Synth.reverberate(edit self, dry: F64) -> F64 {
  var wet = 0.0
  for edit echo in @echoes {
    earlier = echo.samples[echo.at]
    echo.samples[echo.at] = flushed(dry + echo_feedback * earlier)
    echo.at = (echo.at + 1) % echo.samples.size
    wet += earlier
  }

  wet
}

// A fade would otherwise end in numbers so tiny that processors are slow at them.
fn flushed(value: F64) -> F64 {
  if value.abs() < 1e-9 { 0.0 } else { value }
}
