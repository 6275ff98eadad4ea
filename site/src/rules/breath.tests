test "more breath takes a note from flat, through true and sharp, to the octave" {
  tube = Whistle.plain(3000)
  breaths: List<Breath> = [1, 20, 21, normal, 52, 53, 66, 67, hard, 100]
  expect breaths.map(breath => blow(tube, [], breath).pitch - 7207)
    == [-40, -2, 0, 0, 0, 2, 28, 1200, 1200, 1200]
}
