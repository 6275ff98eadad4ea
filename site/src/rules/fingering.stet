// Fingerings, and how they're written and spoken.
import ./acoustics { Register }

// A fingering says which holes are covered, starting from the mouthpiece.
pub type Fingering = List<Bool>

// Lists each combination of open and covered holes exactly once.
pub fn all(hole_count: Size) -> List<Fingering> {
  claim every fingering in result { fingering.size == hole_count }
  claim every wanted: Fingering {
    if wanted.size == hole_count { result.has(wanted) }
  }

  claim every later in 0..result.size {
    every earlier in 0..later { result[earlier] != result[later] }
  }

  if hole_count == 0 { return [[]] }
  shorter = all(hole_count - 1)
  covered = shorter.map(rest => [true] + rest)
  open = shorter.map(rest => [false] + rest)

  // Any fingering is a first finger, followed by one of the shorter fingerings.
  prove every wanted: Fingering {
    if wanted.size == hole_count { covered.has(wanted) or open.has(wanted) }
  } by {
    if wanted.size == hole_count { prove shorter.has(wanted[1..]) }
  }

  covered + open
}

// The ordinary kind of fingering, which covers the first few holes and leaves the rest open.
pub fn plain(covered_count: Size, hole_count: Size) -> Fingering {
  List.filled_by(hole_count, hole => hole < covered_count)
}

// How many holes are covered beyond an open one. A fingering that has any is an odd one, which
// players call a cross fingering.
pub fn oddness(fingering: [Bool]) -> Size {
  claim result
    == range_list(0, fingering.size).count(hole => fingering[hole] and fingering[..hole].has(false))

  first_open = fingering.find(false) else return 0
  proof counts_past_the_first_open(fingering, first_open, fingering.size)
  fingering[first_open..].count(is_covered => is_covered)
}

proof fn counts_past_the_first_open(fingering: [Bool], first_open: Size, end: Size) {
  require fingering.find(false) == first_open and first_open <= end <= fingering.size
  claim fingering[first_open..end].count(is_covered => is_covered)
    == range_list(0, end).count(hole => fingering[hole] and fingering[..hole].has(false))

  if end > first_open { counts_past_the_first_open(fingering, first_open, end - 1) }
}

pub fn spelled(fingering: [Bool]) -> Text {
  fingering.map(is_covered => if is_covered { "●" } else { "○" }).join("")
}

// Names the covered holes by their numbers on the bench, as in "covered: 1, 2, 4, blown hard".
pub fn spoken(fingering: [Bool], register: Register = :lower) -> Text {
  numbers = List.filled_by(fingering.size, hole => hole + 1).filter(number => fingering[number - 1])
  holes = if numbers.is_empty() { "none" } else { numbers.map(number => "{number}").join(", ") }
  if register == :upper { "covered: {holes}, blown hard" } else { "covered: {holes}" }
}
