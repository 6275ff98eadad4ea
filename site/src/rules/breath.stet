// What the whistle does at each strength of breath.
import ./acoustics { Register, pitch_of }
import ./pitch { Pitch }
import ./whistle { Whistle }

pub const strongest = 100

pub type Breath = Int where 1 <= it <= strongest

// What the page uses when it blows for you.
pub const normal: Breath = 45
pub const hard: Breath = 76

// A zone covers the breaths above `floor`, up to and including `ceiling`.
pub table Zone | floor: Int | ceiling: Int | label: Str {
  soft         | 0          | 20           | "Soft"
  normal       | 20         | 52           | "Normal"
  strong       | 52         | 66           | "Strong"
  hard         | 66         | 100          | "Hard"
}

// How far each step of breath outside the normal zone bends the lower note.
const cents_per_step = 2

pub data Tone { pitch: Pitch, register: Register, breath: Breath }

pub fn zone_of(breath: Breath) -> Zone {
  claim result.floor < breath <= result.ceiling

  // The claims about a normal breath and a hard one would say nothing if there were none.
  claim if breath == normal { result == :normal }
  claim if breath == hard { result == :hard }

  Zone.all.first_where(zone => breath <= zone.ceiling) else :hard
}

// The breath with which the page sounds a register.
pub table for_register(register: Register) -> Breath {
  :lower => normal
  :upper => hard
}

claim zone_of(for_register(:lower)) == :normal and zone_of(for_register(:upper)) == :hard

// This is the only place where the pitch that's heard is worked out.
pub fn blow(whistle: Whistle, fingering: [Bool], breath: Breath) -> Tone {
  claim terminates
  claim if zone_of(breath) == :normal { result.pitch == pitch_of(whistle, fingering, :lower) }
  claim if zone_of(breath) == :hard { result.pitch == pitch_of(whistle, fingering, :upper) }
  claim result.breath == breath and (result.register == :upper) == (zone_of(breath) == :hard)

  // A soft breath is flat and a strong one is sharp, but never by as much as a quarter tone.
  spec bent = result.pitch - pitch_of(whistle, fingering, :lower)
  claim if zone_of(breath) == :soft { -50 < bent < 0 }
  claim if zone_of(breath) == :strong { 0 < bent < 50 }

  register: Register = if zone_of(breath) == :hard { :upper } else { :lower }
  Tone { pitch: pitch_of(whistle, fingering, register) + bend(breath), register, breath }
}

// A soft breath sags flat, and a strong one is pushed sharp until it breaks into the upper octave.
fn bend(breath: Breath) -> Int {
  match zone_of(breath) {
    :soft => (breath - Zone.soft.ceiling - 1) * cents_per_step
    :strong => (breath - Zone.strong.floor) * cents_per_step
    :normal | :hard => 0
  }
}
