const elbow = straight_sides([Point(0.0, 0.0), Point(160.0, 0.0), Point(160.0, 80.0)])

test "a hand takes as long as its speed and its pauses say" {
  drawn = Hand { sway: 0.0, speed: 100.0, pause_ms: 320.0 }.draw(elbow)
  expect drawn.start() == Point(0.0, 0.0) and drawn.end() == Point(160.0, 80.0)
  expect drawn.samples.last()?.ms == 1600 + 320 + 16 + 800
}

test "a hand shakes by nearly its sway, and never by more" {
  level = straight_sides([Point(0.0, 0.0), Point(600.0, 0.0)])
  heights = Hand { sway: 20.0 }.draw(level).samples.map(sample => sample.y.abs())
  expect heights.all(height => height <= 10.0) and heights.any(height => height > 9.0)
}
