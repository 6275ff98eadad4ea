fn with_two_holes() -> Whistle {
  var whistle = Whistle.plain(2600)
  _ = whistle.drill(Hole { position: 2000, radius: 40 })
  _ = whistle.drill(Hole { position: 1500, radius: 30 })
  whistle
}

test "holes are kept in order from the mouthpiece" {
  var whistle = with_two_holes()
  expect whistle.drill(Hole { position: 1700, radius: 30 }) == 1
  expect whistle.holes.map(hole => hole.position) == [1500, 1700, 2000]
}

test "a hole needs two millimeters of metal on each side" {
  var whistle = with_two_holes()
  expect whistle.drill(Hole { position: 1579, radius: 30 }) fails Refusal.too_close
  expect whistle.drill(Hole { position: 1421, radius: 30 }) fails Refusal.too_close
  expect whistle.drill(Hole { position: 2551, radius: 30 }) fails Refusal.off_the_tube
  expect whistle.drill(Hole { position: 629, radius: 30 }) fails Refusal.off_the_tube
  for position in [1580, 1420, 2550, 630] { _ = whistle.drill(Hole { position, radius: 30 }) }
  expect whistle.holes.size == 6
}

test "an eighth hole is refused" {
  var whistle = Whistle.plain(2600)
  for i in 0..7 {
    _ = whistle.drill(Hole { position: 1000 + 200 * i, radius: 30 })
  }

  expect whistle.drill(Hole { position: 2400, radius: 30 }) fails Refusal.no_fingers_left
}

test "a hole slides until it meets a neighbor, the mouthpiece or the foot" {
  var whistle = with_two_holes()
  for (index, wanted, reached) in [
    (0, 1234, 1234), (0, 2400, 1910), (0, -5, 630), (1, 9999, 2540),
  ] {
    whistle.move(index, wanted)
    expect whistle.holes[index].position == reached
  }
}

test "a hole widens until it meets a neighbor or the largest bit" {
  var whistle = with_two_holes()
  whistle.resize(0, 99)
  expect whistle.holes[0].radius == 55
  whistle.resize(0, 0)
  expect whistle.holes[0].radius == 15
  whistle.move(0, 1900)
  whistle.resize(0, 55)
  expect whistle.holes[0].radius == 40
}

test "the tube can't be cut through a hole" {
  var whistle = with_two_holes()
  whistle.cut(0)
  expect whistle.length == 2060
  whistle.plug(1)
  whistle.cut(0)
  expect whistle.length == 2000
  whistle.cut(3123)
  expect whistle.length == 3123
}

test "refitted holes go where they're asked, or stop at a neighbor, the mouthpiece or the foot" {
  for (wanted, reached) in [
    ([700, 1900], [700, 1900]),
    ([629, 1941], [630, 1940]),
    ([1000, 1089], [1000, 1090]),
    ([-5, 0], [630, 720]),
    ([1900, 2400], [1850, 1940]),
    ([1500, 1000], [1500, 1590]),
  ] {
    refitted = with_two_holes().refitted(2000, wanted)
    expect refitted.length == 2000 and refitted.holes.map(hole => hole.position) == reached
    expect refitted.holes.map(hole => hole.radius) == [30, 40]
  }
}

test "seven of the widest holes can be refitted to either end of the shortest tube" {
  var whistle = Whistle.plain(4000)
  for i in 0..7 {
    _ = whistle.drill(Hole { position: 1000 + 400 * i, radius: 55 })
  }

  for (wanted, first) in [(0, 655), (4000, 1145)] {
    expect whistle.refitted(2000, List.filled(7, wanted)).holes.map(hole => hole.position)
      == List.filled_by(7, i => first + 130 * i)
  }
}
