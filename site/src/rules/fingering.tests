test "a plain tube has one fingering, and each hole doubles that" {
  expect List.filled_by(8, count => all(count).size) == [1, 2, 4, 8, 16, 32, 64, 128]
  expect all(2).map(fingering => spelled(fingering)) == ["●●", "●○", "○●", "○○"]
}

test "only fingers beyond an open hole make a fingering odd" {
  expect spelled(plain(2, 5)) == "●●○○○"
  expect oddness(plain(each(0..=5), 5)) == 0
  expect oddness([true, false, true, true, false]) == 2
}
