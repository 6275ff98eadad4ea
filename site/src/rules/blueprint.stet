// A whistle as a short text, for links and for saving. "2655_1860-32_2180-32" is a length, followed
// by each hole's position and radius.
import ./whistle { Hole, Length, Position, Radius, Whistle }

pub table Pattern | title: Str                      | text: Str {
  plain           | "A plain tube"                  | "2655"
  tabor           | "A three-hole tabor pipe"       | "2651_1814-30_1929-36_2201-34"
  puzzle          | "A whole scale on four holes"   | "3008_1232-29_1779-20_1938-18_2487-29"
  pentatonic      | "A low pentatonic in A"         | "3627_1565-36_1778-36_2208-36_2530-38_2866-38"
  tin             | "A tin whistle in D"            | "2646_1133-28_1334-31_1547-32_1799-27_1940-40_2196-34"
  chromatic       | "Every semitone on seven holes" | "3008_1199-29_1498-39_1725-26_1957-19_2175-16_2496-31_2738-40"
}

pub fn Pattern.build(self) -> Whistle { read(@text) else panic("every pattern can be drilled") }

pub fn write(whistle: Whistle) -> Text {
  holes = whistle.holes.map(hole => "_{hole.position}-{hole.radius}")
  "{whistle.length}{holes.join("")}"
}

// The holes are drilled one by one, so a text that breaks a whistle's rules gives none.
pub fn read(text: Str) -> Whistle? {
  parts = text.split('_').list()
  var whistle = Whistle.plain(try Length.of(try parts[0].to_int()))
  for part in parts[1..] {
    _ = whistle.drill(try read_hole(part)) catch _ { return none }
  }

  whistle
}

fn read_hole(text: Str) -> Hole? {
  (position, some(radius)) = text.cut('-') else return none
  Hole {
    position: try Position.of(try position.to_int()),
    radius: try Radius.of(try radius.to_int()),
  }
}
