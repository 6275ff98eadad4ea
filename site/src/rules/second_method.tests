// The acoustic model worked out a second way, slowly, for the tests to compare with. It shares no
// code and no constant with air_column.stet or acoustics.stet, and has to stay that way.
import math { tau }
import ./whistle { Whistle }

// The pressure that reaches the far end, and the wave's strength at the window as a share of its
// greatest strength.
pub data Carried { pressure: F64, share_at_window: F64 }

// Carries the pressure and its slope down from the window by transfer matrices. A resonance is
// where the pressure that reaches the far end is zero.
pub fn carry_down(built: Whistle, fingering: [Bool], cents: F64) -> Carried {
  k = tau * 440.0 * ((cents - 6900.0) / 1200.0).exp2() / 345_000.0
  var at = -24.0, pressure = 0.0, slope = 1.0, strongest = 1.0
  for i, hole in built.holes {
    turn = k * (F64(hole.position) / 10.0 - at)
    (pressure, slope) =
      (pressure * turn.cos() + slope * turn.sin(), slope * turn.cos() - pressure * turn.sin())
    radius = F64(hole.radius) / 10.0
    area = radius * radius / 49.0
    slope += pressure * (if fingering[i] { -area * k } else { area / (1.0 + 1.5 * radius) / k })
    strongest = max(strongest, pressure.hypot(slope))
    at = F64(hole.position) / 10.0
  }

  last_turn = k * (F64(built.length) / 10.0 + 4.27 - at)
  Carried {
    pressure: pressure * last_turn.cos() + slope * last_turn.sin(),
    share_at_window: 1.0 / strongest,
  }
}

// What README.md says is sounded at normal breath and by a hard one, in cents: the lowest resonance
// that's strong at the mouthpiece, and the higher one that's nearest to an octave above that.
pub fn sounded(built: Whistle, fingering: [Bool]) -> (F64, F64) {
  all = resonances(built, fingering)
  normal = all.first_where(cents => carry_down(built, fingering, cents).share_at_window >= 0.5)
    else panic("some resonance is strong at the mouthpiece")

  octave = normal + 1200.0
  var hard = F64.infinity()
  for cents in all {
    if cents > normal and (cents - octave).abs() < (hard - octave).abs() { hard = cents }
  }

  (normal, hard)
}

// Tries every cent from well below the longest tube's note to well above the highest hard breath.
fn resonances(built: Whistle, fingering: [Bool]) -> List<F64> {
  var found = List<F64>(), was_positive = true
  for cents in 6500..11_500 {
    if is_positive(built, fingering, F64(cents)) == was_positive { continue }
    var flat = F64(cents - 1), sharp = F64(cents)
    for _ in 0..36 {
      middle = (flat + sharp) / 2.0
      if is_positive(built, fingering, middle) == was_positive {
        flat = middle
      } else {
        sharp = middle
      }
    }

    found.push(flat)
    was_positive = not was_positive
  }

  found
}

fn is_positive(built: Whistle, fingering: [Bool], cents: F64) -> Bool {
  carry_down(built, fingering, cents).pressure > 0.0
}
