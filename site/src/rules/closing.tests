import ../testing/examples { frame, ruled }
import ../testing/hands { Tremor, polar, stroke_of, timed }
import ../testing/path_readers { is_inked, outline_of, pieces_of, places_on }
import ./paths
import ./shaky_hand { Figure, Hand, arc, straight_sides }
import ./smoothing { CornerMode, Smoothing }
import ./steadying
import ./stroke { Sample }

// The places are in hundredths of a unit.
fn slowly_through(places: [(Int, Int)]) -> List<Sample> {
  timed(places.map(((x, y)) => Point(F64(x), F64(y)) / 100.0), ms_apart: 300.0)
}

// Each distance is five of something, as the long side of a 3, 4, 5 triangle, and so is exact.
test "a gap of just two wobbles is closed, and a reach of just four isn't enough" (
  x: i16,
  y: i16,
  size: u8,
) {
  fifth = 10 + Int(size)
  (gap, reach) = (2 * fifth + each(-1, 0, 1), 4 * fifth + each(-1, 0, 1))
  places: List<(Int, Int)> = [(x, y), (x - 4 * reach, y + 3 * reach), (x + 3 * gap, y + 4 * gap)]
  drawn = stroke_of(slowly_through(places), F64(5 * fifth) / 100.0)
  expect is_shape(drawn) == (gap <= 2 * fifth and reach > 4 * fifth)
}

// How the outline turns into its join and out of it, going by the path's text.
fn turns_at_join(path: Str) -> List<Turn> { outline_of(path).joints()[..2] }

test "any scribble that comes back is closed by a short join, with one sharp end at most" (
  way: List<(i8, i8)>,
  miss: (i8, i8),
  size: u8,
  degrees: u8,
  smoothing: Smoothing,
) {
  tenth = 20 + Int(size)
  end = (miss.0 * tenth / 10, miss.1 * tenth / 10)
  places = [(0, 0), (41 * tenth, 0)] + way.map(((x, y)) => (100 * Int(x), 100 * Int(y))) + [end]
  drawn = stroke_of(slowly_through(places), F64(10 * tenth) / 100.0, degrees: F64(degrees % 91))
  path = paths.steadied(drawn, smoothing)
  outline = outline_of(path)
  expect outline.body[0] == drawn.start() and outline.tail.last() == drawn.end()

  // Rounding to hundredths can put a smooth joint this far out of line.
  expect outline.joints().count(turn => turn.depth() >= 0.015) <= 1
  fork = outline.tail[0]
  for place in places_on(pieces_of(path)[0]) {
    expect place.distance_to_segment(drawn.start(), fork)
      <= drawn.start().distance_to(fork) / 4.0 + 0.01
  }

  // A tail is one curve, about two arms long at most.
  expect outline.tail.size <= 4
    and fork.distance_to(drawn.end()) <= 2.5 * arm_length(drawn.wobble.size)
}

test "a side that misses itself by no more than the wobble gets no kink, short, wide or past" {
  drawn = frame(x: each(184.0, 197.0, 200.0, 215.0), y: each(90.0, 97.0, 100.0, 106.0)).stroke
  for turn in turns_at_join(paths.steadied(drawn, Smoothing {})) { expect turn.depth() < 0.015 }
}

test "a shaky circle closes with no kink" {
  hand = Hand { sway: each(6.0, 14.0, 24.0), phase: each(0.0, 2.0, 4.0) }
  drawn = hand.draw(Figure { sides: [arc(Point {}, 150.0, 0.0, each(359.0, 361.0))] })
  for turn in turns_at_join(paths.steadied(drawn, Smoothing {})) { expect turn.depth() < 0.015 }
}

// Anything from no shake to one as wide as the wobble, four to ten times a second.
fn tremor_any_way(size: F64, choice: [u8; 3]) -> Tremor {
  Tremor {
    width: size * (1.0 - F64(choice[0] % 5) / 4.0),
    rate: 4.0 + F64(choice[1] % 25) / 4.0,
    direction: polar(1.0, 7.0 * F64(choice[2])),
    roundness: F64(choice[2] % 5) / 4.0,
    phase: F64(choice[1]),
  }
}

// The hand shakes along `aims`, and drifts so as to finish `miss` from where it began.
fn drawn_round(aims: [Point], tremor: Tremor, miss: Point, size: F64) -> Stroke {
  var points = tremor.added_to(aims)
  last = points.size - 1
  drift = points[0] + miss - points[last]
  for i in 0..=last { points[i] += drift * (F64(i) / F64(last)) }
  stroke_of(timed(points), size)
}

// These are the harm that must never happen, and read the path's text.
test "an oval has no corner or point where it closes, however it shakes and wherever it ends" (
  size: u8,
  girth: u8,
  steps: u8,
  shake: [u8; 3],
  miss: (u8, u8),
  smoothing: Smoothing,
) {
  (width, count) = (30.0 - F64(size % 28), 100 + Int(steps))
  radius = 4.0 * width + F64(girth)
  aims = List.filled_by(count + 1, i => {
    place = polar(radius, F64(girth) + 360.0 * F64(i) / F64(count))
    Point(place.x * (1.0 + F64(steps % 3) / 4.0), place.y)
  })

  gap = polar(width * F64(miss.0 % 20) / 10.0, 7.0 * F64(miss.1))
  drawn = drawn_round(aims, tremor_any_way(width, shake), gap, width)
  for steadiness in [20, smoothing.steadiness] {
    finished = steadying.steady(drawn, Smoothing { ..smoothing, steadiness })
    expect outline_of(paths.of_line(finished)).is_smooth(within: 20)
  }
}

test "a quick hand's oval isn't sharp where it closes on a slow tremor's crest" {
  aims = List.filled_by(268, i => {
    place = polar(188.0, 160.0 + 360.0 * F64(i) / 267.0)
    Point(place.x * 1.5, place.y)
  })

  drawn = drawn_round(aims, tremor_any_way(7.0, [26, 26, 25]), Point(0.7, 0.0), 7.0)
  expect outline_of(paths.steadied(drawn, Smoothing { steadiness: 20 })).is_smooth(within: 20)
}

test "a shape is smooth if it closes along a side, or at a turn within the wobble's angle" (
  size: u8,
  degrees: u8,
  shake: [u8; 3],
  miss: (u8, u8),
  smoothing: Smoothing,
) {
  (width, drop) = (30.0 - F64(size % 28), polar(200.0, F64(degrees % 16) / 2.0))
  turns = [Point {}, drop, Point(200.0, 300.0), Point(-200.0, 300.0), Point(-drop.x, drop.y)]
  aims =
    List.filled_by(251, i => turns[i / 50 % 5].toward(turns[(i / 50 + 1) % 5], F64(i % 50) / 50.0))
  gap = polar(width * F64(miss.0 % 20) / 10.0, 7.0 * F64(miss.1))
  drawn = drawn_round(aims, tremor_any_way(width, shake), gap, width)
  for steadiness in [20, smoothing.steadiness] {
    finished = steadying.steady(drawn, Smoothing { ..smoothing, steadiness })
    expect outline_of(paths.of_line(finished)).is_smooth(within: 20)
  }
}

test "a box's first corner is left square, whichever end falls short of it" {
  turns = [(100.0, 100.0), (300.0, 100.0), (300.0, 300.0), (100.0, 300.0), (100.0, 116.0)]
  path = paths.steadied(ruled(each(turns, turns.reversed())).stroke, Smoothing {})
  expect places_on(pieces_of(path)[0]).all(place => place.x.is_near(100.0, 0.05))
}

test "a shaky hand's first corner is left sharp, between straight sides or curved" {
  (top, bottom) = (Point(0.0, -150.0), Point(0.0, 150.0))
  half_moon = Figure { sides: [arc(Point {}, 150.0, -90.0, 90.0), [bottom, top]] }
  figure = each(half_moon, straight_sides([top, Point(260.0, 0.0), bottom, top]))
  drawn = Hand { sway: each(6.0, 14.0, 24.0), phase: each(0.0, 2.0, 4.0) }.draw(figure)
  expect turns_at_join(paths.steadied(drawn, Smoothing {})).any(turn => turn.degrees() > 20.0)
}

test "a corner that's within the wobble's angle isn't left sharp" {
  box = [(0, 0), (20_000, 0), (20_000, 20_000), (0, 20_000), (0, 1600)]
  (degrees, kinks) = each((20.0, 1), (120.0, 0))
  path = paths.steadied(stroke_of(slowly_through(box), 10.0, degrees: degrees), Smoothing {})
  expect turns_at_join(path).count(turn => turn.degrees() > 1.0) == kinks
}

test "the frame's gap is inked at every Steadiness and Corners" {
  for steadiness in 20..=100 by 5 {
    for corner_mode in CornerMode.all {
      path = paths.steadied(frame().stroke, Smoothing { steadiness, corner_mode })
      expect is_inked(path, Point(184.0, 100.0), Point(200.0, 100.0))
    }
  }
}

// Seen from one end to the other, it keeps to a band as wide as the wobble and hardly falls back.
test "a shape that's just one wobble wide isn't taken for a short straight line" {
  slot = ruled([(0.0, 0.0), (100.0, 0.0), (100.0, 10.0), (1.0, 10.0)]).stroke
  path = paths.steadied(slot, Smoothing { corner_mode: :nothing })
  expect turns_at_join(path).size == 2
    and places_on(pieces_of(path)[1]).any(place => place.x > 85.0)
}
