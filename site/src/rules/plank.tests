import ./shaky_hand { Hand, straight_sides }

// A trace with a point every 10 units, which is `aside` of the plank's middle at each.
fn traced(aside: fn(Int) -> F64) -> List<Point> {
  List.filled_by(71, i => place(10.0 * F64(i), aside(i)))
}

test "a ruled line has the least wobble, even if it's off center and askew" {
  found = measure(traced(i => 20.0 - 0.5 * F64(i)))
  expect found.size == 2.0 and found.degrees < 0.001
}

test "a zigzag is measured by its width and by the angle at its tips, either way along" {
  // It crosses 10 units in every 20. An arm reaches a whole zigzag away, so it hardly turns.
  tight = traced(i => [0.0, 5.0, 0.0, -5.0][i % 4])
  expect measure(tight).size.is_near(10.0, 1.0)
  expect measure(tight.reversed()).size.is_near(10.0, 1.0)

  // It crosses 10 units in every 40, so each tip turns by twice atan(10 / 40), which is 28.07.
  loose = traced(i => [0.0, 2.5, 5.0, 2.5, 0.0, -2.5, -5.0, -2.5][i % 8])
  expect measure(loose).degrees.is_near(28.07, 0.01)
  expect measure(loose.reversed()).degrees.is_near(28.07, 0.01)
}

test "a shakier hand measures shakier" {
  hand = Hand { sway: each(6.0, 14.0, 30.0, 60.0), rate: each(4.0, 9.0), speed: each(60.0, 250.0) }
  found = measure(hand.draw(straight_sides([start, place(length, 0.0)])).points())
  expect 0.6 * hand.sway < found.size < hand.sway
  expect 3.0 < found.degrees < 55.0
}

test "a tremor that only goes from left to right is seen" {
  shaken = List.filled_by(141, i => place(5.0 * F64(i), 0.0) + Point(10.0 * F64(i).sin(), 0.0))
  expect measure(shaken).size > 11.0
}

test "one slip isn't the usual wobble" {
  expect measure(traced(i => if i == 35 { 40.0 } else { 0.0 })).size < 3.0
}

test "going back over part of the plank isn't a wobble" {
  ruled = traced(_ => 0.0)
  expect measure(ruled[..30] + ruled[15..30].reversed() + ruled[15..]).degrees < 0.001
}

test "a trace that can't be measured says why" {
  ruled = traced(_ => 0.0)
  expect measure([]) fails Mishap.too_short
  expect measure(ruled[..60]) fails Mishap.too_short
  expect measure(ruled[10..]) fails Mishap.too_short
  expect measure([ruled[0], ruled[35], ruled[70]]) fails Mishap.too_quick
  expect measure(traced(i => if i % 2 == 0 { 90.0 } else { -90.0 })) fails Mishap.too_wild
}
