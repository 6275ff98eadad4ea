// The tube and its holes. Every measurement is in tenths of a millimeter, and positions are
// measured from the window, where the breath strikes the edge.

pub const max_holes = 7
pub const bore_radius = 70
pub const min_length = 2000
pub const max_length = 4000
pub const min_radius = 15
pub const max_radius = 55

// The mouthpiece grips this much of the tube, so no hole reaches into it.
pub const head_length = 600

// This much metal is always left between two holes, and between the last hole and the foot.
pub const min_gap = 20

pub type Length = Int where min_length <= it <= max_length
pub type Radius = Int where min_radius <= it <= max_radius
pub type Position = Int where 0 <= it <= max_length
pub type Refusal = no_fingers_left | off_the_tube | too_close

pub data Hole { position: Position, radius: Radius }

pub fn Hole.near_edge(self) -> Int { @position - @radius }
pub fn Hole.far_edge(self) -> Int { @position + @radius }

// The holes are in order, from the mouthpiece to the foot.
pub type Whistle { pub readonly length: Length, pub readonly holes: List<Hole> }
  claim @holes.size <= max_holes
  claim every hole in @holes { is_on_tube(hole, @length) }
  claim every later in 0..@holes.size {
    every earlier in 0..later { comes_before(@holes[earlier], @holes[later]) }
  }

fn is_on_tube(hole: Hole, length: Length) -> Bool {
  head_length <= hole.near_edge() and hole.far_edge() + min_gap <= length
}

fn comes_before(first: Hole, second: Hole) -> Bool {
  first.far_edge() + min_gap <= second.near_edge()
}

// This says from scratch what the order of the holes is for: no spot lies in two of them.
pub proof fn holes_never_overlap(whistle: Whistle, spot: Int) {
  claim every i, a in whistle.holes {
    every j, b in whistle.holes {
      if (spot - a.position).abs() <= a.radius and (spot - b.position).abs() <= b.radius { i == j }
    }
  }
}

// README.md's figures, written out so that a slip in a constant or a helper above can't hide.
pub proof fn holes_keep_their_distance(whistle: Whistle) {
  claim whistle.holes.size <= 7
  claim every hole in whistle.holes {
    hole.position - hole.radius >= 600 and hole.position + hole.radius + 20 <= whistle.length
  }

  claim every i, a in whistle.holes {
    every j, b in whistle.holes {
      i == j or (a.position - b.position).abs() >= a.radius + b.radius + 20
    }
  }
}

// Whether the hole at `index` could have this position and radius, without passing another hole.
pub spec fn Whistle.would_fit(self, index: Int, position: Int, radius: Int) -> Bool {
  15 <= radius <= 55
    and 600 <= position - radius
    and position + radius + 20 <= @length
    and every i, other in @holes {
      (i >= index or other.position + other.radius + 20 <= position - radius)
        and (i <= index or position + radius + 20 <= other.position - other.radius)
    }
}

pub fn Whistle.plain(length: Length) -> Whistle {
  claim result.length == length and result.holes.is_empty()

  Whistle { length, holes: [] }
}

// Returns the new hole's index.
pub fn Whistle.drill(edit self, hole: Hole) -> Size {
  spec is_clear = every other in old @holes {
    (other.position - hole.position).abs() >= other.radius + hole.radius + 20
  }

  spec is_on_brass = 600 + hole.radius <= hole.position <= old @length - 20 - hole.radius
  claim succeeds == (old @holes.size < 7 and is_on_brass and is_clear)
  claim if fails { identical(self, old self) }
  claim if succeeds {
    result <= old @holes.size and @holes == (old @holes)[..result] + [hole] + (old @holes)[result..]
  }

  claim @length == old @length

  if @holes.size == max_holes { fail Refusal.no_fingers_left }
  if not is_on_tube(hole, @length) { fail Refusal.off_the_tube }
  index = @holes.find_where(other => not comes_before(other, hole)) else @holes.size
  if index < @holes.size and not comes_before(hole, @holes[index]) { fail Refusal.too_close }
  @holes.insert(index, hole)
  index
}

pub fn Whistle.plug(edit self, index: Size) {
  require index < @holes.size
  claim @holes == (old @holes)[..index] + (old @holes)[index + 1..] and @length == old @length

  _ = @holes.remove(index)
}

// The stretch of tube that a hole has to stay in, given its neighbors.
fn Whistle.room_for(self, index: Size) -> (Int, Int) {
  require index < @holes.size

  start = if index == 0 { head_length } else { @holes[index - 1].far_edge() + min_gap }
  end = if index + 1 == @holes.size { @length } else { @holes[index + 1].near_edge() }
  (start, end - min_gap)
}

// Slides a hole toward a position, and stops it at whatever is in the way.
pub fn Whistle.move(edit self, index: Size, position: Int) {
  require index < @holes.size
  claim @has_changed_only(index, old self) and @holes[index].radius == (old @holes)[index].radius

  // It ends up where it fits, and no such place is nearer to the one that was asked for.
  claim (old self).would_fit(index, @holes[index].position, @holes[index].radius)
  claim every place: Int {
    if (old self).would_fit(index, place, @holes[index].radius) {
      (@holes[index].position - position).abs() <= (place - position).abs()
    }
  }

  (start, end) = @room_for(index)
  radius = @holes[index].radius
  @holes[index].position = position.clamp(start + radius, end - radius)
}

// Widens or narrows a hole about its center, as far as there's room.
pub fn Whistle.resize(edit self, index: Size, radius: Int) {
  require index < @holes.size
  claim @has_changed_only(index, old self)
  claim @holes[index].position == (old @holes)[index].position

  // It ends up with a radius that fits, and no such radius is nearer to the one that was asked for.
  claim (old self).would_fit(index, @holes[index].position, @holes[index].radius)
  claim every other: Int {
    if (old self).would_fit(index, @holes[index].position, other) {
      (@holes[index].radius - radius).abs() <= (other - radius).abs()
    }
  }

  (start, end) = @room_for(index)
  position = @holes[index].position
  widest = min(max_radius, min(position - start, end - position))
  @holes[index].radius = radius.clamp(min_radius, widest)
}

pub spec fn Whistle.has_changed_only(self, index: Int, before: Whistle) -> Bool {
  @length == before.length
    and @holes.size == before.holes.size
    and every i, hole in @holes { i == index or hole == before.holes[i] }
}

// Changes the tube's length, but never cuts into a hole.
pub fn Whistle.cut(edit self, length: Int) {
  claim @holes == old @holes

  // No length that would hold the holes is nearer to the one that was asked for.
  claim every other in 2000..=4000 {
    if every hole in @holes { hole.position + hole.radius + 20 <= other } {
      (@length - length).abs() <= (other - length).abs()
    }
  }

  needed = if @holes.last() is some(last) { last.far_edge() + min_gap } else { 0 }
  @length = length.clamp(max(min_length, needed), max_length)
}

// The same holes on a tube of another length, each as near to its new position as there's room for.
// Of two that are crowded, the one nearer the foot gives way, unless the foot stops it.
pub fn Whistle.refitted(self, length: Length, positions: [Int]) -> Whistle {
  require positions.size == @holes.size
  claim result.length == length and result.holes.size == @holes.size
  claim every i, hole in result.holes { hole.radius == @holes[i].radius }

  // No hole could slide any nearer to the position that was asked for.
  claim every i, hole in result.holes {
    every place: Int {
      if result.would_fit(i, place, hole.radius) {
        (hole.position - positions[i]).abs() <= (place - positions[i]).abs()
      }
    }
  }

  // If there's room for them all where they were asked for, that's where they are.
  claim if @has_room_at(length, positions) {
    every i, hole in result.holes { hole.position == positions[i] }
  }

  var holes = List<Hole>(), start = head_length
  for index, hole in @holes {
    invariant holes.size == index
    invariant start == if index == 0 { head_length } else { holes[index - 1].far_edge() + min_gap }
    invariant start + room_taken_by(@holes[index..]) <= length

    // A hole is only past its position, or short of it, if it's pressed against something.
    invariant every i, placed in holes {
      placed.position <= positions[i]
        or placed.near_edge()
          == if i == 0 { head_length } else { holes[i - 1].far_edge() + min_gap }
    }

    invariant every i, placed in holes {
      placed.position >= positions[i]
        or placed.far_edge() + min_gap + room_taken_by(@holes[i + 1..]) == length
    }

    invariant every i in 1..index {
      holes[i - 1].position >= positions[i - 1]
        or holes[i].near_edge() == holes[i - 1].far_edge() + min_gap
    }

    end = length - min_gap - room_taken_by(@holes[index + 1..])
    position = positions[index].clamp(start + hole.radius, end - hole.radius)
    holes.push(Hole { ..hole, position })
    start = position + hole.radius + min_gap
  }

  Whistle { length, holes }
}

// Whether a tube of this length could have these holes at these positions.
pub spec fn Whistle.has_room_at(self, length: Int, positions: [Int]) -> Bool {
  positions.size == @holes.size and every i, hole in @holes {
    600 + hole.radius <= positions[i] <= length - 20 - hole.radius
      and (i == 0 or positions[i] - positions[i - 1] >= @holes[i - 1].radius + hole.radius + 20)
  }
}

// How much tube these holes take up when they're as close as they go.
fn room_taken_by(holes: [Hole]) -> Int { holes.sum(hole => 2 * hole.radius + min_gap) }
