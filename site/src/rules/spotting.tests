import ../testing/corner_checks { after_asking, corner_points }
import ../testing/examples { resting_line }
import ../testing/hands { polar }
import ../testing/path_readers { are_near }
import ./geometry { Point }
import ./mark { Mark }
import ./shaky_hand { Figure, Hand, arc, straight_sides }
import ./smoothing { Smoothing }
import ./stroke { Sample, Stroke }
import ./wheel { Steadiness }

const square = [
  Point(0.0, 0.0),
  Point(250.0, 0.0),
  Point(250.0, 250.0),
  Point(0.0, 250.0),
  Point {},
]

const gentle_bend = straight_sides([Point(0.0, 0.0), Point(250.0, 0.0), Point(450.0, 200.0)])

fn corners_of(drawn: Stroke, corner_mode: CornerMode = :pauses_and_turns) -> List<Corner> {
  find(track.stations(drawn), drawn.wobble, corner_mode)
}

fn are_the_squares(found: [Corner], within: F64) -> Bool {
  found.size == 3 and [0, 1, 2].all(i => found[i].point.distance_to(square[i + 1]) < within)
}

test "a pause at each corner of a square finds it, for any hand" {
  hand = Hand {
    sway: each(0.0, 8.0, 24.0, 40.0),
    rate: each(4.0, 6.0, 10.0),
    speed: each(40.0, 150.0, 400.0),
    pause_ms: 500.0,
  }

  found = corners_of(hand.draw(straight_sides(square)))
  expect are_the_squares(found, 2.0 + hand.sway / 2.0)
  expect found.all(corner => corner.reason == :sharp_pause)
}

test "a sharp turn that's kept up is a corner without a pause" {
  hand = Hand { sway: each(0.0, 8.0, 24.0), speed: each(40.0, 100.0), pause_ms: 0.0, slows: false }
  expect are_the_squares(corners_of(hand.draw(straight_sides(square))), 2.0 + hand.sway / 2.0)
}

test "a gentle turn is a corner only where the hand paused" {
  expect corners_of(Hand { sway: 8.0 }.draw(gentle_bend)).size == 1
  expect corners_of(Hand { sway: 8.0, pause_ms: 0.0, slows: false }.draw(gentle_bend)).is_empty()
}

test "a still mouse sends no points, and that's a pause too" {
  var drawn = Stroke(Sample(Point {}, 0.0), Wobble { size: 4.0, degrees: 10.0 })
  for i in 1..=50 {
    drawn.record(Sample(Point(4.0, 0.0) * F64(i), 16.0 * F64(i)))
  }

  for i in 1..=50 {
    drawn.record(Sample(Point(200.0, 0.0) + Point(4.0, 3.0) * F64(i), 1300.0 + 16.0 * F64(i)))
  }

  expect corners_of(drawn).map(corner => corner.reason) == [:sharp_pause]
}

test "doubling back is one corner, at the far end" {
  there_and_back = straight_sides([Point {}, Point(200.0, 0.0), Point {}])
  found = corners_of(Hand { pause_ms: each(0.0, 400.0) }.draw(there_and_back))
  expect found.size == 1 and found[0].point.distance_to(Point(200.0, 0.0)) < 7.0
}

test "a rest partway along a straight line or a circle isn't a corner" {
  straight = straight_sides([Point {}, Point(400.0, 100.0), Point(800.0, 200.0)])
  circle = Figure { sides: [arc(Point {}, 120.0, 0.0, 180.0), arc(Point {}, 120.0, 180.0, 360.0)] }

  hand = Hand { sway: each(0.0, 8.0, 24.0, 40.0), rate: each(3.0, 6.0), speed: each(40.0, 400.0) }
  expect corners_of(hand.draw(straight)).is_empty()
  expect corners_of(hand.draw(circle)).is_empty()
}

test "the same turn stops being a corner when the wobble's angle is larger" {
  stations = track.stations(Hand { sway: 0.0 }.draw(gentle_bend))
  expect find(stations, Wobble { size: 2.0, degrees: 35.0 }, :pauses_and_turns).size == 1
  expect find(stations, Wobble { size: 2.0, degrees: 46.0 }, :pauses_and_turns).is_empty()
}

test "either cue can be turned off" {
  paused = Hand {}.draw(straight_sides(square))
  hurried = Hand { sway: 0.0, pause_ms: 0.0, slows: false }.draw(straight_sides(square))
  expect CornerMode.all.map(corner_mode => corners_of(paused, corner_mode).size) == [3, 3, 0]
  expect CornerMode.all.map(corner_mode => corners_of(hurried, corner_mode).size) == [3, 0, 0]
}

test "a rest between long sides makes a corner wherever asking would, and it's a pause" (
  size: u8,
  degrees: u8,
  choice: u8,
  steadiness: Steadiness,
) {
  (width, onward) =
    (40.0 - F64(size % 39), polar(450.0, 45.0 + F64(degrees) / 2.0 - 60.0 * F64(degrees % 2)))
  drawn = resting_line([[Point(-450.0, 0.0), Point {}], [Point {}, onward]], width, choice)
  by_asking = asked_count(drawn, Smoothing { steadiness, corner_mode: :nothing })
  for corner_mode in [CornerMode.pauses, :pauses_and_turns] {
    found = drawn.steadied(Smoothing { steadiness, corner_mode }).corners
    expect by_asking <= found.size <= 1
    expect found.all(corner => corner.has_paused and corner.point.length() <= max(width, 4.0))
  }
}

fn asked_count(drawn: Mark, on_sheet: Smoothing) -> Int {
  corner_points(after_asking(drawn, Point {}) else return 0, on_sheet).size
}

test "a rest on a line, an arc or a wave's crest makes no corner" (size: u8, bow: u8, choice: u8) {
  (width, height) = (40.0 - F64(size % 39), F64(bow) / 2.0)
  shape = each(0, 1)
  curve = List.filled_by(121, i => {
    share = F64(i - 60) / 60.0
    rise = if shape == 0 { 2.0 * share * share } else { 1.0 - (3.0 * share).cos() }
    Point(400.0 * share, height * rise)
  })

  expect corner_points(resting_line([curve[..61], curve[60..]], width, choice)).is_empty()
}

test "a pause at a turn that only its long sides give away says so" {
  sides = straight_sides([Point(-450.0, 0.0), Point {}, polar(450.0, 35.0)]).sides
  found = corners_of(resting_line(sides, 22.0, 0).stroke)
  expect found.map(corner => (corner.reason, corner.measure)) == [(:gentle_pause, :long_sides)]
}

test "an octagon gets a corner at each rest, though its wobble is a phone's" {
  turns = List.filled_by(9, i => polar(290.0, 45.0 * F64(i)))
  drawn = resting_line(straight_sides(turns).sides, 28.0, each(0, 1, 2))
  expect are_near(corner_points(drawn), turns[1..8], 14.0)
}

test "a rest on a low wave's crest makes no corner, though a shake makes its sides look straight" {
  wave = List.filled_by(121, i => {
    share = F64(i - 60) / 60.0
    Point(400.0 * share, 30.0 * (1.0 - (3.0 * share).cos()))
  })

  expect corner_points(resting_line([wave[..61], wave[60..]], 38.0, 14)).is_empty()
}
