import ./blueprint
import ./samples { Plan }
import ./whistle { Hole, Position }

// README.md's sum for Lower and Higher, in floating point and with the root itself.
fn by_exact_root(tenths: Int, added: Int, direction: Direction) -> Int {
  (sum, factor) = (F64(tenths + added), (1.0 / 12.0).exp2())
  stretched = if direction == :down { sum * factor } else { sum / factor }
  (stretched - F64(added)).round().to_int() else panic("it's a small number")
}

test "every measurement is rounded as the twelfth root of two itself would round it" {
  direction = each(Direction.down, Direction.up)
  for tenths in 600..=4000 {
    expect scaled(tenths, tube_allowance, direction) == by_exact_root(tenths, 280, direction)
    expect scaled(tenths, hole_allowance, direction) == by_exact_root(tenths, 380, direction)
  }
}

fn pressed(text: Str, direction: Direction) -> (Text, Bool)? {
  after = try transpose(blueprint.read(text) else panic("it's a whistle"), direction)
  (blueprint.write(after.whistle), after.is_crowded)
}

expect pressed("3760", :down) == some(("4000", false)) and pressed("3761", :down) is none
expect pressed("2136", :up) == some(("2000", false)) and pressed("2135", :up) is none

test "a hole stops short of a neighbor, the mouthpiece or the foot, and the others don't" {
  // By the sums alone, these would be at 158.1 and 165.6, at 57.3, and at 276.8 on a tube of 280.0.
  expect pressed("2646_1000-30_1698-30_1778-30", :up) == some(("2482_923-30_1581-30_1661-30", true))
  expect pressed("2646_630-30_1698-30", :up) == some(("2482_630-30_1581-30", true))
  expect pressed("2627_1000-30_2591-15", :down) == some(("2800_1082-30_2765-15", true))
}

fn expect_follows_the_sums(before: Whistle, direction: Direction) {
  length = by_exact_root(before.length, 280, direction)
  outcome = transpose(before, direction)
  expect (outcome is none) == (length < 2000 or length > 4000)
  after = outcome else return
  expect after.whistle.length == length
  expect after.whistle.holes.map(hole => hole.radius) == before.holes.map(hole => hole.radius)
  expect blueprint.read(blueprint.write(after.whistle)) == after.whistle

  wanted = before.holes.map(hole => {
    Hole { ..hole, position: by_exact_root(hole.position, 380, direction) }
  })

  var drilled = Whistle.plain(length)
  for hole in wanted {
    _ = drilled.drill(hole) catch _ { continue }
  }

  expect after.is_crowded == (drilled.holes != wanted)
  expect after.is_crowded or after.whistle == drilled

  // A hole gives way by less than 1 cm, even at the end of a row of seven.
  for i, hole in after.whistle.holes { expect (hole.position - wanted[i].position).abs() < 100 }
}

test "a whistle gets the sums' measurements whenever they can be drilled" (
  plan: Plan,
  direction: Direction,
) {
  expect_follows_the_sums(plan.build(), direction)
}

test "holes that are as close as they go are all kept" (
  plan: Plan,
  toward: Position,
  direction: Direction,
) {
  built = plan.build()
  packed = built.refitted(built.length, List.filled(built.holes.size, toward))
  expect_follows_the_sums(packed, direction)
}
