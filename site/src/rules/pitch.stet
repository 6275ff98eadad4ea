// Pitches and notes, in equal temperament.

// A note is numbered as in MIDI, where middle C is 60.
pub type Note = Int

// A pitch is a whole number of cents, on a scale where each note is at a hundred times its number.
pub type Pitch = Int

pub const semitone = 100
pub const octave = 1200

const concert_a = 6900
const concert_a_hertz = 440.0
const letters: List<Text> = ["C", "C♯", "D", "E♭", "E", "F", "F♯", "G", "G♯", "A", "B♭", "B"]

pub fn from_hertz(frequency: F64) -> Pitch {
  concert_a + (F64(octave) * (frequency / concert_a_hertz).log2()).round().to_int_clamped()
}

pub fn hertz(pitch: Pitch) -> F64 {
  concert_a_hertz * (F64(pitch - concert_a) / F64(octave)).exp2()
}

pub fn nearest_note(pitch: Pitch) -> Note {
  claim -50 <= pitch - 100 * result < 50

  (pitch + semitone / 2).floor_div(semitone)
}

// How many cents sharp of the note the pitch is. It's negative if the pitch is flat.
pub fn cents_from(note: Note, pitch: Pitch) -> Int { pitch - note * semitone }

pub fn note_name(note: Note) -> Text { "{letters[note.floor_mod(12)]}{note.floor_div(12) - 1}" }

// The name of the nearest note, such as "F♯5".
pub fn name(pitch: Pitch) -> Text { note_name(nearest_note(pitch)) }

// How far the pitch is from the nearest note, such as "+12¢".
pub fn tuning(pitch: Pitch) -> Text { in_cents(cents_from(nearest_note(pitch), pitch)) }

pub fn in_cents(cents: Int) -> Text {
  sign = if cents > 0 { "+" } else if cents < 0 { "−" } else { "±" }
  "{sign}{cents.abs()}¢"
}

pub fn describe(pitch: Pitch) -> Text { "{name(pitch)} {tuning(pitch)}" }

pub fn in_hertz(pitch: Pitch) -> Text { "{hertz(pitch).to_fixed(1)} Hz" }
