fn turn(tip: Point, after: Point) -> Turn { Turn { before: Point(0.0, 0.0), tip, after } }

test "going straight on is no turn at all" {
  straight = turn(Point(3.0, 4.0), Point(9.0, 12.0))
  expect straight.degrees() == 0.0 and straight.depth() == 0.0
}

test "a right angle is 90 degrees either way, and clockwise is positive" {
  clockwise = turn(Point(30.0, 0.0), Point(30.0, 40.0))
  counterclockwise = turn(Point(30.0, 0.0), Point(30.0, -40.0))
  expect clockwise.signed_degrees().is_near(90.0, 1e-9)
  expect counterclockwise.signed_degrees().is_near(-90.0, 1e-9)
  expect counterclockwise.degrees().is_near(90.0, 1e-9)
  expect clockwise.depth() == 24.0 and counterclockwise.depth() == 24.0
}

test "doubling back is as deep as its shorter arm" {
  expect turn(Point(30.0, 0.0), Point(0.0, 0.0)).depth() == 30.0
  expect turn(Point(30.0, 0.0), Point(25.0, 0.0)).depth() == 5.0
  expect turn(Point(30.0, 0.0), Point(-10.0, 0.0)).depth() == 30.0
}

expect Point(0.0, 0.0).unit() == Point(0.0, 0.0)
expect Point(0.0, -7.0).unit() == Point(0.0, -1.0)
expect Point(-1.0, -1.0).degrees_to(Point {}) == 0.0
