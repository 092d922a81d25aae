import math { pi }
import ../testing/hands { Tremor, timed }

// Four seconds along a level line, with a shake along that line for `shaken_ms` of them.
fn width_found(rate: F64, shaken_ms: F64) -> F64 {
  tremor = Tremor { width: 24.0, rate, direction: Point(1.0, 0.0) }
  points = List.filled_by(250, i => {
    Point(2.4 * F64(i), 0.0) + tremor.at((16.0 * F64(i) - 1000.0).clamp(0.0, shaken_ms))
  })

  width(timed(points), _ => true)
}

test "a swing that takes over a fifth of a second is a change of pace" {
  expect width_found(each(1.0, 2.0, 2.3), 2000.0) == 0.0
  expect width_found(2.7, 2000.0) > 12.0
  expect width_found(3.5, 2000.0).is_near(24.0, 6.0)
}

test "going to and fro once isn't a shake, but four times is" {
  rate = each(4.0, 5.0, 10.0)
  expect width_found(rate, 1000.0 / rate) == 0.0
  expect width_found(rate, 4000.0 / rate).is_near(24.0, 6.0)
}

test "a quick shake is measured even if the pointer sends only 30 points a second" {
  tremor = Tremor { rate: 10.0, phase: F64(each(0..12)) * pi / 6.0 }
  times = List.filled_by(90, i => F64(i) * 1000.0 / 30.0)
  expect width(times.map(ms => Sample(tremor.at(ms), ms)), _ => true).is_near(24.0, 6.0)
}

test "a day's silence takes few ticks, and points with no time between them take none" {
  expect moments([Sample(Point {}, 0.0), Sample(Point(1.0, 0.0), 86_400_000.0)]).size == 50
  expect moments([Sample(Point {}, 50.0), Sample(Point(9.0, 0.0), each(50.0, 0.0))]).is_empty()
}

expect width([], _ => true) == 0.0
