test "a point of the picture maps to a position on the tube, and back" {
  scale = Scale { length: 2200 }
  expect scale.x_of(1100) == 540.0
  expect scale.position_at(540.0) == 1100
  expect scale.position_at(541.5) == 1105
}

test "only crowded labels move" {
  expect spread([], 60.0) == []
  expect spread([300.0, 500.0, 520.0], 60.0) == [300.0, 480.0, 540.0]
  expect spread([950.0, 970.0], 60.0) == [910.0, 970.0]
  expect spread([120.0, 130.0], 60.0, from: 100.0) == [130.0, 190.0]
}
