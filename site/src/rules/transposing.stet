// Taking a whole whistle down or up a semitone.
import ./whistle { Length, Whistle }

pub type Direction = lower | higher

// The twelfth root of two, as a fraction. It rounds every measurement as the root itself would.
const root = 1_059_463_094
const one = 1_000_000_000

// The air sounds as if it went on beyond the foot, or beyond a hole, by this much.
const tube_allowance = 280
const hole_allowance = 380

// `is_crowded` says that some hole had no room to go where it belongs.
pub data Transposed { whistle: Whistle, is_crowded: Bool }

// Returns none if the tube would be too long or too short.
pub fn transpose(before: Whistle, direction: Direction) -> Transposed? {
  length = try Length.of(scaled(before.length, tube_allowance, direction))
  positions = before.holes.map(hole => scaled(hole.position, hole_allowance, direction))
  after = before.refitted(length, positions)
  Transposed { whistle: after, is_crowded: after.holes.map(hole => hole.position) != positions }
}

fn scaled(tenths: Int, allowance: Int, direction: Direction) -> Int {
  (times, over) = match direction {
    :lower => (root, one)
    :higher => (one, root)
  }

  ((tenths + allowance) * times + over / 2) / over - allowance
}
