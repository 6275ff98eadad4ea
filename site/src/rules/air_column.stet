// The air inside the tube, as a standing wave with no losses. Lengths here are in millimeters.
//
// The pressure is zero just outside the window and just past the foot. Between holes it follows a
// sine, and each hole puts a kink in it: an open hole pulls it toward zero, and a covered one adds
// a small pocket of air. So we can follow a wave from the foot to the window, adding up its phase,
// and the tube resonates wherever that comes to a whole number of half waves.
import math { pi }
import ./whistle { Hole, Whistle, bore_radius }

const wall_thickness = 1.0
const bore = millimeters(bore_radius)

// The air that moves just outside an opening makes the tube act longer than it is.
const window_correction = 24.0
const foot_correction = 0.61 * bore
const hole_correction_per_radius = 1.5

// A resonance is bracketed until the phase changes by only this many half waves, and so is very
// nearly a straight line. That takes about 14 bisections, and more if wide holes shut the wave in
// at the foot. Its phase then turns so steeply that a near miss looks strong at the window.
const straight_span = 0.0005
const most_bisections = 50

// A hole, by how sharply it bends the wave. `leak` is for an open one and `pocket` for a covered.
data Kink { position: F64, leak: F64 = 0.0, pocket: F64 = 0.0 }

pub type AirColumn { end: F64, kinks: List<Kink> }

// The part of a wave that runs toward the window from `start`, as far as the next hole.
data Stretch { start: F64, phase: F64, amplitude: F64 }

// A wavenumber is in radians per millimeter. The stretches are in order from the foot.
pub type Wave { pub readonly wavenumber: F64, stretches: List<Stretch> }

pub fn millimeters(tenths: Int) -> F64 { F64(tenths) / 10.0 }

pub fn AirColumn.new(whistle: Whistle, fingering: [Bool]) -> AirColumn {
  require fingering.size == whistle.holes.size

  AirColumn {
    end: millimeters(whistle.length) + foot_correction,
    kinks: List.filled_by(fingering.size, i => kink_at(whistle.holes[i], fingering[i])),
  }
}

fn kink_at(hole: Hole, is_covered: Bool) -> Kink {
  (position, radius) = (millimeters(hole.position), millimeters(hole.radius))
  share_of_bore = (radius / bore).powi(2)
  if is_covered {
    return Kink { position, pocket: share_of_bore * wall_thickness }
  }

  Kink { position, leak: share_of_bore / (wall_thickness + hole_correction_per_radius * radius) }
}

fn Stretch.phase_at(self, position: F64, wavenumber: F64) -> F64 {
  @phase + wavenumber * (@start - position)
}

// The pressure is the same on both sides of a hole, and only its slope changes.
fn Stretch.across(self, kink: Kink, wavenumber: F64) -> Stretch {
  arriving = @phase_at(kink.position, wavenumber)
  within_half_wave = arriving.floor_mod(pi)
  pressure = within_half_wave.sin().abs()
  slope = within_half_wave.cos() + (kink.leak / wavenumber - kink.pocket * wavenumber) * pressure
  Stretch {
    start: kink.position,
    phase: arriving - within_half_wave + pressure.atan2(slope),
    amplitude: @amplitude * (pressure * pressure + slope * slope).sqrt(),
  }
}

fn AirColumn.trace(self, wavenumber: F64) -> Wave {
  var stretch = Stretch { start: @end, phase: 0.0, amplitude: 1.0 }
  var stretches: List<Stretch> = [stretch]
  for kink in reverse @kinks {
    stretch = stretch.across(kink, wavenumber)
    stretches.push(stretch)
  }

  Wave { wavenumber, stretches }
}

// How many half waves fit in the tube. It's a whole number just at a resonance.
pub fn AirColumn.half_waves(self, wavenumber: F64) -> F64 {
  @trace(wavenumber).at_window().phase_at(-window_correction, wavenumber) / pi
}

// The resonance that has this many half waves, of which the lowest has one.
pub fn AirColumn.resonance(self, order: Int) -> Wave {
  require order >= 1

  // Covered holes only flatten a plain tube a little, and each open one undoes under a half wave.
  plain_step = pi / (@end + window_correction)
  var low = plain_step * F64(order) / 2.0, high = plain_step * F64(order + @kinks.size + 1)
  var below = @half_waves(low), above = @half_waves(high)
  for _ in 0..most_bisections {
    if above - below <= straight_span { break }
    middle = (low + high) / 2.0
    found = @half_waves(middle)
    if found < F64(order) {
      (low, below) = (middle, found)
    } else {
      (high, above) = (middle, found)
    }
  }

  @trace(low + (high - low) * (F64(order) - below) / (above - below))
}

fn Wave.at_window(self) -> Stretch { @stretches[@stretches.size - 1] }

// How strong the wave is at the window, as a share of its strength where it's strongest.
pub fn Wave.share_at_window(self) -> F64 {
  @at_window().amplitude / (@stretches.map(stretch => stretch.amplitude).max() else 1.0)
}

// The pressure at a position in the tube, on no particular scale.
pub fn Wave.pressure_at(self, position: F64) -> F64 {
  stretch = @stretches.last_where(stretch => stretch.start >= position) else return 0.0
  stretch.amplitude * stretch.phase_at(position, @wavenumber).sin()
}
