import ./geometry { Point }

// This turns by 90 degrees, and is 24 deep.
const elbow = Turn { before: Point(0.0, 0.0), tip: Point(30.0, 0.0), after: Point(30.0, 40.0) }

test "a turn has to beat the wobble's angle and its size, and a tie isn't enough" {
  expect Wobble { size: 23.0, degrees: 89.0 }.is_smaller_than(elbow)
  expect not Wobble { size: 24.0, degrees: 10.0 }.is_smaller_than(elbow)
  expect not Wobble { size: 2.0, degrees: 90.0 }.is_smaller_than(elbow)
}

expect Wobble { size: 6.0, degrees: 20.0 }.scaled(2.5) == Wobble { size: 15.0, degrees: 20.0 }
