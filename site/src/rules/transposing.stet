// Taking a whole whistle down or up a semitone.
import ./whistle { Length, Whistle }

pub table Direction | label: Str {
  down              | "Lower"
  up                | "Higher"
}

// The twelfth root of two, as a fraction. It rounds every measurement as the root itself would.
const root = 1_059_463_094
const one = 1_000_000_000

// The air sounds as if it went on beyond the foot, or beyond a hole, by this much.
const tube_allowance = 280
const hole_allowance = 380

// `is_crowded` says that some hole had no room to go where it belongs.
pub data Transposed { whistle: Whistle, is_crowded: Bool }

// Returns none if the tube would be too long or too short.
pub fn transpose(before: Whistle, direction: Direction) -> Transposed? {
  spec new_length = semitone_away(before.length, 280, direction)
  spec places = before.holes.map(hole => semitone_away(hole.position, 380, direction))
  claim (result is not none) == (2000 <= new_length <= 4000)

  // Every hole is kept, at its own width.
  claim if result is some(after) {
    after.whistle.length == new_length
      and after.whistle.holes.size == before.holes.size
      and every i, hole in after.whistle.holes { hole.radius == before.holes[i].radius }
  }

  // The holes are at their places just when there's room for that, and otherwise it says so.
  claim if result is some(after) {
    after.is_crowded != before.has_room_at(new_length, places)
      and after.is_crowded != (every i, hole in after.whistle.holes { hole.position == places[i] })
  }

  // No hole could slide any nearer to its place.
  claim if result is some(after) {
    every i, hole in after.whistle.holes {
      every other: Int {
        if after.whistle.would_fit(i, other, hole.radius) {
          (hole.position - places[i]).abs() <= (other - places[i]).abs()
        }
      }
    }
  }

  // A press never does nothing, or goes the wrong way.
  claim if result is some(after) {
    if direction == :down {
      after.whistle.length > before.length
    } else {
      after.whistle.length < before.length
    }
  }

  length = try Length.of(scaled(before.length, tube_allowance, direction))
  positions = before.holes.map(hole => scaled(hole.position, hole_allowance, direction))
  after = before.refitted(length, positions)
  Transposed { whistle: after, is_crowded: after.holes.map(hole => hole.position) != positions }
}

fn scaled(tenths: Int, allowance: Int, direction: Direction) -> Int {
  (times, over) = match direction {
    :down => (root, one)
    :up => (one, root)
  }

  ((tenths + allowance) * times + over / 2) / over - allowance
}

// README.md's sum for Lower and Higher, with its figures written out.
spec fn semitone_away(tenths: Int, added: Int, direction: Direction) -> Int {
  twice = match direction {
    :down => 2 * (tenths + added) * 1_059_463_094 / 1_000_000_000
    :up => 2 * (tenths + added) * 1_000_000_000 / 1_059_463_094
  }

  (twice + 1) / 2 - added
}
