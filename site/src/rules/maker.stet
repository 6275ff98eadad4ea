// A whistle maker's know-how: where a hole might go, and how to bring it into tune.
import ./acoustics { pitch_of }
import ./fingering
import ./pitch { Note, Pitch, cents_from, nearest_note }
import ./whistle { Hole, Position, Radius, Whistle }

// Roughly where a tin whistle has its holes, as percentages of its length.
const usual_places: List<Int> = [83, 74, 67, 58, 50, 42, 91]

// The pitch that a hole is for, which sounds when it's the first one that's open.
pub fn pitch_at(whistle: Whistle, index: Size) -> Pitch {
  pitch_of(whistle, fingering.plain(index, whistle.holes.size), :lower)
}

// How many cents sharp a hard breath is of the exact octave of the note that a hole is nearest to.
pub fn octave_error(whistle: Whistle, index: Size) -> Int {
  overblown = pitch_of(whistle, fingering.plain(index, whistle.holes.size), :upper)
  cents_from(nearest_note(pitch_at(whistle, index)) + 12, overblown)
}

// The pitch that a new hole would be for, or none if it can't be drilled.
pub fn foretell(whistle: Whistle, hole: Hole) -> Pitch? {
  var tried = copy whistle
  index = tried.drill(hole) catch _ { return none }
  pitch_at(tried, index)
}

// The first of the usual places that's free, or else the free place that's nearest to the foot.
pub fn next_place(whistle: Whistle, radius: Radius) -> Position? {
  claim if result is some(position) { has_room(whistle, position, radius) }
  claim every position: Int {
    if has_room(whistle, position, radius) { result is not none }
  }

  for percent in usual_places {
    position = whistle.length * percent / 100
    if foretell(whistle, Hole { position, radius }) is not none { return position }
  }

  for position in reverse 0..whistle.length {
    invariant every later: Int {
      if later > position { not has_room(whistle, later, radius) }
    }

    if foretell(whistle, Hole { position, radius }) is not none { return position }
  }

  none
}

spec fn has_room(whistle: Whistle, position: Int, radius: Int) -> Bool {
  whistle.holes.size < 7
    and 600 + radius <= position <= whistle.length - 20 - radius
    and every other in whistle.holes {
      (other.position - position).abs() >= other.radius + radius + 20
    }
}

// Slides a hole as little as it takes to sound its nearest note, or as near to that as it can get.
pub fn tune(edit whistle: Whistle, index: Size) {
  require index < whistle.holes.size
  claim terminates
  claim whistle.has_changed_only(index, old whistle)
  claim whistle.holes[index].radius == (old whistle).holes[index].radius

  // No place for the hole, not even the one that it had, is better in tune, or as well in tune and
  // less far to slide.
  claim every other: Whistle {
    if is_slid(other, index, old whistle) {
      cost(whistle, index, old whistle) <= cost(other, index, old whistle)
    }
  }

  // The pitch can turn back or leap as the hole slides, so every place is tried.
  (note, start) = (nearest_note(pitch_at(whistle, index)), whistle.holes[index].position)
  first = moved(whistle, index, 0).holes[index].position
  last = moved(whistle, index, whistle.length).holes[index].position
  places = List.filled_by(last - first + 1, i => first + i)
  best =
    places.min_by(place => (miss(moved(whistle, index, place), index, note), (place - start).abs()))

  // Wherever the hole could be, that's one of the places that were tried.
  proof moving_reaches(whistle, index, whistle)
  prove every other: Whistle {
    if is_slid(other, index, whistle) {
      identical(moved(whistle, index, other.holes[index].position), other)
        and places.has(other.holes[index].position)
    }
  } by {
    if is_slid(other, index, whistle) {
      moving_reaches(whistle, index, other)
      prove places[other.holes[index].position - first] == other.holes[index].position
    }
  }

  whistle = moved(whistle, index, best else panic("it can stay where it is"))
}

// Whether two whistles differ in nothing but where this hole is.
spec fn is_slid(after: Whistle, index: Size, before: Whistle) -> Bool {
  index < before.holes.size
    and after.has_changed_only(index, before)
    and after.holes[index].radius == before.holes[index].radius
}

// How many cents the hole is off the note that it was nearest to, and then how far it has slid.
spec fn cost(after: Whistle, index: Size, before: Whistle) -> (Int, Int) {
  require index < after.holes.size and index < before.holes.size

  cents = pitch_at(after, index) - 100 * nearest_note(pitch_at(before, index))
  (cents.abs(), (after.holes[index].position - before.holes[index].position).abs())
}

proof fn moving_reaches(whistle: Whistle, index: Size, other: Whistle) {
  require is_slid(other, index, whistle)
  claim identical(moved(whistle, index, other.holes[index].position), other)
  claim moved(whistle, index, 0).holes[index].position <= other.holes[index].position
  claim other.holes[index].position <= moved(whistle, index, whistle.length).holes[index].position
}

fn moved(whistle: Whistle, index: Size, position: Int) -> Whistle {
  var tried = copy whistle
  tried.move(index, position)
  tried
}

fn miss(whistle: Whistle, index: Size, note: Note) -> Int {
  cents_from(note, pitch_at(whistle, index)).abs()
}
