// At a steadiness of 50, this hand's handle is 32 long.
fn pulled_to_100() -> Barrow {
  var barrow = Barrow(Point {}, Wobble { size: 4.0, degrees: 10.0 }, 50)
  for i in 1..=25 {
    barrow.follow(Sample(Point(4.0 * F64(i), 0.0), 16.0 * F64(i)))
    barrow.wait_until(16.0 * F64(i))
  }

  barrow
}

test "the ink starts at the hand, and trails it by a handle" {
  barrow = pulled_to_100()
  expect barrow.ink.first() == Point {} and barrow.ink.last() == barrow.wheel
  expect barrow.wheel.distance_to(Point(68.0, 0.0)) < 1e-9
  expect not barrow.is_set_down
}

test "a rest sets the barrow down at the hand, even a hand that's still shaking" {
  var barrow = pulled_to_100()
  shake = each(0.0, 2.0)
  for i in 26..70 {
    if shake > 0.0 {
      barrow.follow(Sample(Point(100.0, shake * F64(i).sin()), 16.0 * F64(i)))
    }

    barrow.wait_until(16.0 * F64(i))
  }

  expect barrow.is_set_down and barrow.wheel.distance_to(Point(100.0, 0.0)) < 1.5

  barrow.follow(Sample(Point(100.0, 20.0), 1120.0))
  barrow.wait_until(1120.0)
  expect not barrow.is_set_down
}
