import ./shaky_hand { Hand, arc, straight_sides, Figure }

test "the aim of a shaky, level line is level" {
  hand = Hand { sway: 20.0, rate: each(4.0, 6.0, 10.0), speed: each(40.0, 120.0) }
  track = stations(hand.draw(straight_sides([Point(0.0, 0.0), Point(600.0, 0.0)])))
  expect track.size > 100
  expect track.all(station => station.aim.y.abs() < 2.5)
  expect track.any(station => station.hand.y.abs() > 8.0)
}

test "a quick circle doesn't shrink" {
  circle = Figure { sides: [arc(Point {}, 100.0, 0.0, 360.0)] }
  track = stations(Hand { sway: 4.0, speed: 900.0 }.draw(circle))
  expect (track.sum(station => station.aim.length()) / F64(track.size)).is_near(100.0, 0.5)
}

test "a hand that only shakes in one place goes nowhere" {
  speck = straight_sides([Point(0.0, 0.0), Point(1.0, 0.0)])
  expect stations(Hand { sway: 20.0, speed: 0.5 }.draw(speck)).is_empty()
}
