import ./shaky_hand { Figure, Hand, arc, straight_sides }
import ./stroke { Sample, Stroke }
import ./geometry { Point }

const square = [
  Point(0.0, 0.0),
  Point(250.0, 0.0),
  Point(250.0, 250.0),
  Point(0.0, 250.0),
  Point {},
]

const gentle_bend = straight_sides([Point(0.0, 0.0), Point(250.0, 0.0), Point(450.0, 200.0)])

fn corners_of(drawn: Stroke, corner_mode: CornerMode = :pauses_and_turns) -> List<Corner> {
  find(track.stations(drawn), drawn.wobble, corner_mode)
}

fn are_the_squares(found: [Corner], within: F64) -> Bool {
  found.size == 3 and [0, 1, 2].all(i => found[i].point.distance_to(square[i + 1]) < within)
}

test "a pause at each corner of a square finds it, for any hand" {
  hand = Hand {
    sway: each(0.0, 8.0, 24.0, 40.0),
    rate: each(4.0, 6.0, 10.0),
    speed: each(40.0, 150.0, 400.0),
    pause_ms: 500.0,
  }

  found = corners_of(hand.draw(straight_sides(square)))
  expect are_the_squares(found, 2.0 + hand.sway / 2.0)
  expect found.all(corner => corner.reason == :sharp_pause)
}

test "a sharp turn that's kept up is a corner without a pause" {
  hand = Hand { sway: each(0.0, 8.0, 24.0), speed: each(40.0, 100.0), pause_ms: 0.0, slows: false }
  expect are_the_squares(corners_of(hand.draw(straight_sides(square))), 2.0 + hand.sway / 2.0)
}

test "a gentle turn is a corner only where the hand paused" {
  expect corners_of(Hand { sway: 8.0 }.draw(gentle_bend)).size == 1
  expect corners_of(Hand { sway: 8.0, pause_ms: 0.0, slows: false }.draw(gentle_bend)).is_empty()
}

test "a still mouse sends no points, and that's a pause too" {
  var drawn = Stroke(Sample(Point {}, 0.0), Wobble { size: 4.0, degrees: 10.0 })
  for i in 1..=50 {
    drawn.record(Sample(Point(4.0, 0.0) * F64(i), 16.0 * F64(i)))
  }

  for i in 1..=50 {
    drawn.record(Sample(Point(200.0, 0.0) + Point(4.0, 3.0) * F64(i), 1300.0 + 16.0 * F64(i)))
  }

  expect corners_of(drawn).map(corner => corner.reason) == [:sharp_pause]
}

test "doubling back is one corner, at the far end" {
  there_and_back = straight_sides([Point {}, Point(200.0, 0.0), Point {}])
  found = corners_of(Hand { pause_ms: each(0.0, 400.0) }.draw(there_and_back))
  expect found.size == 1 and found[0].point.distance_to(Point(200.0, 0.0)) < 7.0
}

test "a rest partway along a straight line or a circle isn't a corner" {
  straight = straight_sides([Point {}, Point(400.0, 100.0), Point(800.0, 200.0)])
  circle = Figure { sides: [arc(Point {}, 120.0, 0.0, 180.0), arc(Point {}, 120.0, 180.0, 360.0)] }

  hand = Hand { sway: each(0.0, 8.0, 24.0, 40.0), rate: each(3.0, 6.0), speed: each(40.0, 400.0) }
  expect corners_of(hand.draw(straight)).is_empty()
  expect corners_of(hand.draw(circle)).is_empty()
}

test "the same turn stops being a corner when the wobble's angle is larger" {
  stations = track.stations(Hand { sway: 0.0 }.draw(gentle_bend))
  expect find(stations, Wobble { size: 2.0, degrees: 35.0 }, :pauses_and_turns).size == 1
  expect find(stations, Wobble { size: 2.0, degrees: 46.0 }, :pauses_and_turns).is_empty()
}

test "either cue can be turned off" {
  paused = Hand {}.draw(straight_sides(square))
  hurried = Hand { sway: 0.0, pause_ms: 0.0, slows: false }.draw(straight_sides(square))
  expect CornerMode.all.map(corner_mode => corners_of(paused, corner_mode).size) == [3, 3, 0]
  expect CornerMode.all.map(corner_mode => corners_of(hurried, corner_mode).size) == [3, 0, 0]
}
