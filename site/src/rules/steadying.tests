import ../testing/hands { Tremor, polar, stroke_of, timed, walked }
import ../testing/path_readers { are_near, extent_of, outline_of, sharpest_turn }
import ./paths
import ./shaky_hand { Figure, Hand, arc, straight_sides }
import ./stroke { Sample }

const shed = [Point(0.0, 200.0), Point(0.0, 0.0), Point(150.0, -120.0), Point(300.0, 0.0)]

fn points_on(line: Line) -> List<Point> {
  line.body().flat_map(curve => { List.filled_by(21, i => curve.point_at(F64(i) / 20.0)) })
}

fn farthest_from_shed(points: [Point]) -> F64 {
  var farthest = 0.0
  for point in points {
    distances = [0, 1, 2].map(i => point.distance_to_segment(shed[i], shed[i + 1]))
    farthest = max(farthest, distances.sorted()[0])
  }

  farthest
}

test "a shaky shed becomes three clean sides" {
  drawn = Hand { sway: each(6.0, 14.0, 24.0), rate: each(5.0, 9.0), speed: 120.0 }.draw(
    straight_sides(shed)
  )
  line = steady(drawn, Smoothing {})
  expect line.corners.size == 2 and line.body().size == 3
  expect farthest_from_shed(points_on(line)) <= farthest_from_shed(drawn.points())
}

test "a circle keeps its size, even one that's smaller than the handle" {
  (radius, sway) = each((14.0, 2.0), (50.0, 8.0), (150.0, 16.0))
  drawn = Hand { sway, speed: 80.0 }.draw(Figure { sides: [arc(Point {}, radius, 0.0, 360.0)] })
  line = steady(drawn, Smoothing {})
  expect line.corners.is_empty() and line.body().size <= 5
  expect points_on(line).all(point => point.length().is_near(radius, 1.5 + sway / 2.0))
}

test "more steadiness means fewer curves" {
  drawn = Hand { rate: 4.0 }.draw(straight_sides(shed))
  counts =
    [20, 25, 100].map(percent => { steady(drawn, Smoothing { steadiness: percent }).body().size })

  expect counts[0] > counts[1] > counts[2] and counts[2] == 3
}

test "a tap is a dot" (tap: Sample, usual: Wobble, smoothing: Smoothing) {
  line = steady(Stroke(tap, usual), smoothing)
  expect line.body().size == 1 and line.start() == tap.point() and line.end() == tap.point()
}

// The steps' times can repeat or go backward, as they might in a file.
test "any scribble gives a line that stays near it" (
  steps: List<(i8, i8, i8)>,
  size: u8,
  smoothing: Smoothing,
) {
  usual = Wobble { size: 0.5 + F64(size) / 4.0, degrees: 10.0 }
  var drawn = Stroke(Sample(Point {}, 0.0), usual), ms = 0.0
  for (right, down, later) in steps {
    ms += F64(later) * 4.0
    drawn.record(Sample(drawn.end() + Point(F64(right), F64(down)), ms))
  }

  raw = polyline.respaced(drawn.points(), 4.0)
  within = 5.0 * usual.size + Rig(usual, smoothing.steadiness).handle + 5.0
  for point in points_on(steady(drawn, smoothing)) {
    expect raw.any(near => near.distance_to(point) <= within)
  }
}

// This is the harm that the rule about corners is there to stop. It doesn't rely on how the code
// measures a turn: the hand jerks and rests as it likes, but never leaves its wobble's band.
test "a hand that stays within its wobble of a straight line makes no corner" (
  jerks: List<(u8, u8, Bool)>,
  size: u8,
  heading: u8,
  smoothing: Smoothing,
) {
  usual = Wobble { size: 2.0 + F64(size) / 4.0, degrees: 0.0 }
  ahead = Point(F64(heading).cos(), F64(heading).sin())
  aside = Point(-ahead.y, ahead.x) * (usual.size - 0.02)
  var drawn = Stroke(Sample(Point {}, 0.0), usual), along = 0.0, ms = 0.0
  for (onward, across, rests) in jerks {
    along += F64(onward) / 2.0

    // Past the range of a coordinate, the recorded points would no longer be in a straight line.
    if stroke.Coordinate.of(along + usual.size) is none { break }
    ms += if rests { 600.0 } else { 16.0 }
    drawn.record(Sample(ahead * along + aside * (F64(across) / 255.0), ms))
  }

  expect steady(drawn, smoothing).corners.is_empty()
}

test "a rest and then one last step straight on isn't a corner" {
  var drawn = Stroke(Sample(Point {}, 0.0), Wobble { size: 2.0, degrees: 0.0 })
  drawn.record(Sample(Point(-5.95, -7.41), 16.0))
  drawn.record(Sample(Point(-10.96, -13.64), 616.0))
  expect steady(drawn, Smoothing {}).corners.is_empty()
}

// `smoothing` is any that its type allows, and so any that the page could come by.
test "a tremor along a straight line is inked with no corner and no point, at any steadiness" (
  smoothing: Smoothing,
  width: u8,
  rate: u8,
  pace: u8,
  direction: u8,
  roundness: u8,
) {
  tremor = Tremor {
    width: 60.0 - F64(width % 57),
    rate: 4.0 + F64(rate % 25) / 4.0,
    direction: Point(F64(direction).cos(), F64(direction).sin()),
    roundness: 1.0 - F64(roundness % 5) / 4.0,
  }

  aims = List.filled_by(120, i => Point(F64(i) * (1.0 + F64(pace) / 64.0), 0.0))
  finished = steady(stroke_of(timed(tremor.added_to(aims)), tremor.width, degrees: 25.0), smoothing)
  expect finished.corners.is_empty() and sharpest_turn(paths.of_line(finished)) < 45.0
}

test "a slow, shaky straight line has no point where the pointer stopped dead" {
  aims = List.filled_by(200, i => Point(100.0 + 0.4 * F64(i), 300.0))
  tremor = Tremor { width: 40.0, rate: 8.0, direction: Point(1.0, 0.0), roundness: 1.0 }
  var samples = timed(tremor.added_to(aims))
  for edit sample in samples[115..] { sample.ms += 600 }
  path = paths.steadied(stroke_of(samples, 40.0, degrees: 25.0), Smoothing { steadiness: 20 })
  expect sharpest_turn(path) < 45.0
}

// The hand goes anywhere within its wobble of the aim, and stops dead when it likes. A line like
// that has the most points at a low steadiness and a large wobble, so each input tries one too.
test "however a hand jerks and rests within its wobble, a straight line has no corner or point" (
  jerks: [(u8, u8, u8); 24],
  size: u8,
  heading: u8,
  smoothing: Smoothing,
) {
  width = 120.0 - F64(size % 119)
  ahead = Point(F64(heading).cos(), F64(heading).sin())
  var samples = List<Sample>(), along = 0.0, ms = 0.0
  for i, (onward, stray, rest) in jerks {
    along += width * (0.1 + F64(onward % 8) / 16.0)
    ms += if (rest + i) % 3 == 0 { 600.0 } else { 16.0 }
    angle = F64(stray) + F64(i * i)
    samples.push(Sample(ahead * along + Point(angle.cos(), angle.sin()) * (width / 2.0), ms))
  }

  for steadiness in [wheel.least_steadiness, smoothing.steadiness] {
    finished =
      steady(stroke_of(samples, width, degrees: 25.0), Smoothing { ..smoothing, steadiness })
    expect finished.corners.is_empty() and sharpest_turn(paths.of_line(finished)) < 60.0
  }
}

test "a zigzag that's larger than the wobble keeps its shape, though it's pointed and has no corner" {
  zigzag = List.filled_by(8, i => Point(12.0 * F64(i), 60.0 * F64(i % 2)))
  drawn = stroke_of(Hand { sway: 0.0 }.draw(straight_sides(zigzag)).samples, 40.0, degrees: 25.0)
  finished = steady(drawn, Smoothing { steadiness: 20, corner_mode: :nothing })
  expect finished.body().size > 1 and sharpest_turn(paths.of_line(finished)) > 60.0
}

// At first both are inked too gently. With the gentle pause gone, the other is sharp enough.
test "a gentle pause that makes no corner doesn't cost its neighbor one" {
  turns = [(0, 0), (87, 0), (131, -35), (146, -109), (325, -259)]
  samples = walked(turns.map(((x, y)) => Point(F64(x), F64(y))), rest_ms: 1000.0)
  found = steady(stroke_of(samples, 10.0, degrees: 38.0), Smoothing {}).corners
  expect are_near(found.map(corner => corner.point), [Point(131.0, -35.0)], 2.0)
}

test "an oval that's only five units long stays a ring" {
  aims = List.filled_by(21, i => Point(polar(2.6, 18.0 * F64(i)).x, polar(1.3, 18.0 * F64(i)).y))
  points = Tremor { width: 1.0, roundness: 0.5 }.added_to(aims)
  (half, smoothing) = (extent_of(points) / 2.0, Smoothing { steadiness: each(20, 100) })
  path = paths.steadied(stroke_of(timed(points), 1.0, degrees: 25.0), smoothing)
  expect outline_of(path).is_ring(Point {}, half.x, half.y)
}

test "a short, shaky line that goes out and back isn't given its tremor to keep its breadth" {
  (far, phase) = (polar(each(28.0, 36.0), each(0.0, 10.0, 45.0)), each(0.0, 2.0))
  aims = List.filled_by(121, i => far * (1.0 - F64((i - 60).abs()) / 60.0))
  points = Tremor { width: 4.0, roundness: 1.0, phase }.added_to(aims)
  expect steady(stroke_of(timed(points), 4.0, degrees: 25.0), Smoothing {}).body().size <= 3
}

// This is the harm that steadying must never do. The oval is from just over four wobbles across, is
// drawn in a third of a second or more, and may lie any way up.
test "a round shape stays a ring of at least half its size, at any steadiness" (
  size: u8,
  girth: u8,
  steps: u8,
  tilt: u8,
  shake: u8,
  smoothing: Smoothing,
) {
  (width, count) = (1.0 + F64(size % 40) / 2.0, 20 + Int(steps))
  long = polar(width * (2.6 + F64(girth % 32) / 4.0), F64(tilt))
  short = Point(-long.y, long.x) * (1.0 - F64(girth % 3) / 4.0)
  aims = List.filled_by(count + 1, i => {
    along = polar(1.0, 360.0 * F64(i) / F64(count))
    long * along.x + short * along.y
  })

  tremor = Tremor { width: width * F64(shake % 3) / 2.0, roundness: F64(shake % 5) / 4.0 }
  points = tremor.added_to(aims)
  half = extent_of(points) / 2.0
  for steadiness in [100, smoothing.steadiness] {
    finished =
      steady(stroke_of(timed(points), width, degrees: 25.0), Smoothing { ..smoothing, steadiness })
    expect outline_of(paths.of_line(finished)).is_ring(Point {}, half.x, half.y)
  }
}
