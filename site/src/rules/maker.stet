// A whistle maker's know-how: where a hole might go, and how to bring it into tune.
import ./acoustics { pitch_of }
import ./fingering
import ./pitch { Note, Pitch, cents_from, nearest_note }
import ./whistle { Hole, Position, Radius, Whistle }

// Roughly where a tin whistle has its holes, as percentages of its length.
const usual_places: List<Int> = [83, 74, 67, 58, 50, 42, 91]

// Tuning looks this far each way at a time, which is usually more than a quarter tone.
const tuning_reach = 150

// The pitch that a hole is for, which sounds when it's the first one that's open.
pub fn pitch_at(whistle: Whistle, index: Size) -> Pitch {
  pitch_of(whistle, fingering.plain(index, whistle.holes.size), :lower)
}

// The pitch that a new hole would be for, or none if it can't be drilled.
pub fn foretell(whistle: Whistle, hole: Hole) -> Pitch? {
  var tried = copy whistle
  index = tried.drill(hole) catch _ { return none }
  pitch_at(tried, index)
}

// The first of the usual places that's free, or else the free place that's nearest to the foot.
pub fn next_place(whistle: Whistle, radius: Radius) -> Position? {
  usual = usual_places.map(percent => whistle.length * percent / 100)
  others = List.filled_by(whistle.length / 10, i => whistle.length - 10 * i)
  (usual + others)
    .filter_map(place => Position.of(place))
    .first_where(position => foretell(whistle, Hole { position, radius }) is not none)
}

// Slides a hole as little as it takes to sound its nearest note, or as near to that as it can get.
pub fn tune(edit whistle: Whistle, index: Size) {
  require index < whistle.holes.size
  claim terminates
  claim whistle.has_changed_only(index, old whistle)
  claim whistle.holes[index].radius == (old whistle).holes[index].radius

  // It never leaves the hole further from the note that it was nearest to.
  spec aim = 100 * nearest_note(pitch_at(old whistle, index))
  claim (pitch_at(whistle, index) - aim).abs() <= (pitch_at(old whistle, index) - aim).abs()

  // No other place for the hole is better in tune, or as well in tune and less far to slide.
  spec from = (old whistle).holes[index]
  claim every other: Whistle {
    if other.has_changed_only(index, old whistle) and other.holes[index].radius == from.radius {
      (
        (pitch_at(whistle, index) - aim).abs(),
        (whistle.holes[index].position - from.position).abs(),
      )
        <= (
          (pitch_at(other, index) - aim).abs(),
          (other.holes[index].position - from.position).abs(),
        )
    }
  }

  note = nearest_note(pitch_at(whistle, index))
  while miss(whistle, index, note) > 0 {
    decreases miss(whistle, index, note)

    nearer = best_within_reach(whistle, index, note)
    if miss(nearer, index, note) >= miss(whistle, index, note) { return }
    whistle = nearer
  }
}

fn best_within_reach(whistle: Whistle, index: Size, note: Note) -> Whistle {
  offsets = List.filled_by(2 * tuning_reach + 1, i => i - tuning_reach)
  best = offsets.min_by(offset => (miss(slid(whistle, index, offset), index, note), offset.abs()))
  slid(whistle, index, best else 0)
}

fn slid(whistle: Whistle, index: Size, offset: Int) -> Whistle {
  var tried = copy whistle
  tried.move(index, whistle.holes[index].position + offset)
  tried
}

fn miss(whistle: Whistle, index: Size, note: Note) -> Int {
  cents_from(note, pitch_at(whistle, index)).abs()
}
