import ../testing/hands { stroke_of }
import ./stroke { Sample }

fn is_straight(places: [(F64, F64)]) -> Bool {
  samples = places.map(((x, y)) => Sample(Point(x, y), 0.0))
  is_within_wobble(stroke_of(samples, 10.0))
}

test "a line is straight if it keeps to a band as wide as the wobble, wherever in it the ends are" {
  side = each(1.0, -1.0)
  zigzag = [(0.0, 0.0), (10.0, 10.0), (50.0, 0.0), (60.0, 10.0), (90.0, 0.0), (100.0, 10.0)]
  expect is_straight(zigzag.map(((x, y)) => (x, y * side)))
  expect not is_straight(zigzag.map(((x, y)) => (x, y * side * 1.01)))
}

test "a line that doubles back by more than the wobble isn't straight, and nor is a dot" {
  expect is_straight([(0.0, 0.0), (50.0, 0.0), (40.0, 0.0), (100.0, 0.0)])
  expect not is_straight([(0.0, 0.0), (50.0, 0.0), (39.0, 0.0), (100.0, 0.0)])
  expect not is_straight([(0.0, 0.0), (4.0, 4.0), (9.0, 0.0)])
}

// It's half a circle, near enough.
fn bend(radius: F64) -> Curve {
  (reach, to) = (Point(radius * 4.0 / 3.0, 0.0), Point(0.0, 2.0 * radius))
  Curve { from: Point {}, from_control: reach, to_control: to + reach, to }
}

test "a tight bend is a point, and a wider one isn't" {
  expect comes_to_point([bend(2.0)]) and not comes_to_point([bend(3.5)])
}
