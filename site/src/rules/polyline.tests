test "points are spaced evenly, round bends and over repeats" {
  bend = [Point(0.0, 0.0), Point(1.0, 0.0), Point(1.0, 0.0), Point(5.0, 0.0), Point(5.0, 4.0)]
  expect length(bend) == 9.0
  expect respaced(bend, 3.5) == [Point(0.0, 0.0), Point(3.0, 0.0), Point(5.0, 1.0), Point(5.0, 4.0)]
}

expect respaced([Point(2.0, 3.0)], 1.0) == [Point(2.0, 3.0), Point(2.0, 3.0)]

test "a turn's arms reach as far as they're asked to, or to the line's end" {
  row = List.filled_by(6, i => Point(F64(i), 0.0))
  expect turn_at(row, 1, 2.5) == Turn { before: row[0], tip: row[1], after: row[4] }
}
