// A whistle maker's know-how: where a hole might go, and how to bring it into tune.
import ./acoustics { pitch_of }
import ./fingering
import ./pitch { Pitch, cents_from, nearest_note }
import ./whistle { Hole, Position, Radius, Whistle }

// Roughly where a tin whistle has its holes, as percentages of its length.
const usual_places: List<Int> = [83, 74, 67, 58, 50, 42, 91]

// Tuning looks this far each way, which is more than a quarter tone on the longest tube.
const tuning_reach = 150

// The pitch that a hole is for, which sounds when it's the first one that's open.
pub fn pitch_at(whistle: Whistle, index: Size) -> Pitch {
  pitch_of(whistle, fingering.plain(index, whistle.holes.size), :lower)
}

// The pitch that a new hole would be for, or none if it can't be drilled.
pub fn foretell(whistle: Whistle, hole: Hole) -> Pitch? {
  var tried = copy whistle
  index = tried.drill(hole) catch _ { return none }
  pitch_at(tried, index)
}

// The first of the usual places that's free, or else the free place that's nearest to the foot.
pub fn next_place(whistle: Whistle, radius: Radius) -> Position? {
  usual = usual_places.map(percent => whistle.length * percent / 100)
  others = List.filled_by(whistle.length / 10, i => whistle.length - 10 * i)
  (usual + others)
    .filter_map(place => Position.of(place))
    .first_where(position => foretell(whistle, Hole { position, radius }) is not none)
}

// Slides a hole as little as it takes to sound its nearest note, or as near to that as it can get.
pub fn tune(edit whistle: Whistle, index: Size) {
  note = nearest_note(pitch_at(whistle, index))
  start = whistle.holes[index].position
  offsets = List.filled_by(2 * tuning_reach + 1, i => i - tuning_reach)
  best = offsets.min_by(offset => {
    var tried = copy whistle
    tried.move(index, start + offset)
    (cents_from(note, pitch_at(tried, index)).abs(), offset.abs())
  })

  whistle.move(index, start + (best else 0))
}
