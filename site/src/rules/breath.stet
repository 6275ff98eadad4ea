// What the whistle does at each strength of breath.
import ./acoustics { Register, pitch_of }
import ./pitch { Pitch }
import ./whistle { Whistle }

pub const strongest = 100

pub type Breath = Int where 1 <= it <= strongest

// What the page uses when it blows for you.
pub const normal: Breath = 45
pub const hard: Breath = 76

// A zone covers the breaths above `floor`, up to and including `ceiling`.
pub table Zone | floor: Int | ceiling: Int | label: Str {
  soft         | 0          | 20           | "Soft"
  normal       | 20         | 52           | "Normal"
  strong       | 52         | 66           | "Strong"
  hard         | 66         | 100          | "Hard"
}

// How far each step of breath outside the normal zone bends the lower note.
const cents_per_step = 2

pub data Tone { pitch: Pitch, register: Register, breath: Breath }

pub fn zone_of(breath: Breath) -> Zone {
  claim result.floor < breath <= result.ceiling

  Zone.all.first_where(zone => breath <= zone.ceiling) else :hard
}

// This is the only place where the pitch that's heard is worked out.
pub fn blow(whistle: Whistle, fingering: [Bool], breath: Breath) -> Tone {
  claim if zone_of(breath) == :normal { result.pitch == pitch_of(whistle, fingering, :lower) }
  claim if zone_of(breath) == :hard { result.pitch == pitch_of(whistle, fingering, :upper) }

  register: Register = if zone_of(breath) == :hard { :upper } else { :lower }
  Tone { pitch: pitch_of(whistle, fingering, register) + bend(breath), register, breath }
}

// A soft breath sags flat, and a strong one is pushed sharp until it breaks into the upper octave.
fn bend(breath: Breath) -> Int {
  match zone_of(breath) {
    :soft => (breath - Zone.soft.ceiling - 1) * cents_per_step
    :strong => (breath - Zone.strong.floor) * cents_per_step
    :normal | :hard => 0
  }
}
