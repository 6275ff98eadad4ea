// Whistles and fingerings that several files' tests share.
import ./fingering { Fingering }
import ./whistle { Hole, Length, Radius, Whistle }

// The holes are placed as thousandths of the length, so that most generated ones land on the tube.
pub type Thousandths = Int where 150 <= it <= 1000
pub data Plan { length: Length, holes: List<(Thousandths, Radius)> }

pub fn Plan.build(self) -> Whistle {
  var built = Whistle.plain(@length)
  for (share, radius) in @holes {
    _ = built.drill(Hole { position: @length * share / 1000, radius }) catch _ { continue }
  }

  built
}

pub fn drilled(length: Length, holes: [(Int, Int)]) -> Whistle {
  var built = Whistle.plain(length)
  for (position, radius) in holes { _ = built.drill(Hole { position, radius }) }

  built
}

pub fn tin_whistle() -> Whistle {
  drilled(2646, [(1133, 28), (1334, 31), (1547, 32), (1799, 27), (1940, 40), (2196, 34)])
}

// Reads a fingering such as "xxo", where x is a covered hole.
pub fn fingers(spelling: Str) -> Fingering { spelling.bytes.map(letter => letter == 'x') }

pub fn from_bits(bits: u8, built: Whistle) -> Fingering {
  List.filled_by(built.holes.size, hole => (bits >> hole) & 1 == 1)
}
