// Which of the tube's resonances the breath sets going.
import math { tau }
import ./air_column { AirColumn, Wave }
import ./pitch { Pitch }
import ./whistle { Whistle }

// This is in millimeters a second, in air at about 23 °C.
const speed_of_sound = 345_000.0

// The breath can't drive a wave that's much weaker at the window than it is further down. That's
// how a hole near the mouthpiece makes the note leap.
const least_share_at_window = 0.5
const highest_order_tried = 8

// A normal breath sounds the lower register. "Blown hard" on the page is the upper.
pub type Register = lower | upper

pub fn pitch_of(whistle: Whistle, fingering: [Bool], register: Register) -> Pitch {
  pitch.from_hertz(wave_of(whistle, fingering, register).wavenumber * speed_of_sound / tau)
}

pub fn wave_of(whistle: Whistle, fingering: [Bool], register: Register) -> Wave {
  column = AirColumn(whistle, fingering)
  (order, lowest) = lowest_driven(column)
  match register {
    :lower => lowest
    :upper => nearest_to_octave(column, order, lowest.wavenumber)
  }
}

// The lowest resonance that the breath can drive, with its order.
fn lowest_driven(column: AirColumn) -> (Int, Wave) {
  for order in 1..=highest_order_tried {
    wave = column.resonance(order)
    if wave.share_at_window() >= least_share_at_window { return (order, wave) }
  }

  (1, column.resonance(1))
}

// A hard breath swings twice as fast, and settles on the higher resonance that's nearest to that.
fn nearest_to_octave(column: AirColumn, order: Int, wavenumber: F64) -> Wave {
  octave = 2.0 * wavenumber
  order_below = column.half_waves(octave).floor().to_int_clamped()
  above = column.resonance(max(order_below, order) + 1)
  if order_below <= order { return above }
  below = column.resonance(order_below)
  if octave / below.wavenumber < above.wavenumber / octave { below } else { above }
}
