test "the wheel stays put while its handle is slack, and trails by the handle once it's taut" {
  expect pulled(Point {}, Point(6.0, 8.0), 10.0) == Point {}
  expect pulled(Point {}, Point(24.0, 32.0), 10.0) == Point(18.0, 24.0)
}
