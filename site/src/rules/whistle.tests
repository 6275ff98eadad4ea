fn with_two_holes() -> Whistle {
  var whistle = Whistle.plain(2600)
  _ = whistle.drill(Hole { position: 2000, radius: 40 })
  _ = whistle.drill(Hole { position: 1500, radius: 30 })
  whistle
}

test "holes are kept in order from the mouthpiece" {
  var whistle = with_two_holes()
  expect whistle.drill(Hole { position: 1700, radius: 30 }) == 1
  expect whistle.holes.map(hole => hole.position) == [1500, 1700, 2000]
}

test "a hole needs two millimeters of metal on each side" {
  var whistle = with_two_holes()
  expect whistle.drill(Hole { position: 1579, radius: 30 }) fails Refusal.too_close
  expect whistle.drill(Hole { position: 1421, radius: 30 }) fails Refusal.too_close
  expect whistle.drill(Hole { position: 2551, radius: 30 }) fails Refusal.off_the_tube
  expect whistle.drill(Hole { position: 629, radius: 30 }) fails Refusal.off_the_tube
  for position in [1580, 1420, 2550, 630] { _ = whistle.drill(Hole { position, radius: 30 }) }
  expect whistle.holes.size == 6
}

test "an eighth hole is refused" {
  var whistle = Whistle.plain(2600)
  for i in 0..7 {
    _ = whistle.drill(Hole { position: 1000 + 200 * i, radius: 30 })
  }

  expect whistle.drill(Hole { position: 2400, radius: 30 }) fails Refusal.no_fingers_left
}

test "a hole slides until it meets a neighbor, the mouthpiece or the foot" {
  var whistle = with_two_holes()
  for (index, wanted, reached) in [
    (0, 1234, 1234), (0, 2400, 1910), (0, -5, 630), (1, 9999, 2540),
  ] {
    whistle.move(index, wanted)
    expect whistle.holes[index].position == reached
  }
}

test "a hole widens until it meets a neighbor or the largest bit" {
  var whistle = with_two_holes()
  whistle.resize(0, 99)
  expect whistle.holes[0].radius == 55
  whistle.resize(0, 0)
  expect whistle.holes[0].radius == 15
  whistle.move(0, 1900)
  whistle.resize(0, 55)
  expect whistle.holes[0].radius == 40
}

test "the tube can't be cut through a hole" {
  var whistle = with_two_holes()
  whistle.cut(0)
  expect whistle.length == 2060
  whistle.plug(1)
  whistle.cut(0)
  expect whistle.length == 2000
  whistle.cut(3123)
  expect whistle.length == 3123
}
