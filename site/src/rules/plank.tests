import ../helpers { Tremor, timed }
import ./line { Line, Smoothing }
import ./shaky_hand { Figure, Hand, arc, straight_sides }
import ./stroke { Stroke }

// A trace with a point every 10 units, which is `aside` of the plank's middle at each.
fn traced(aside: fn(Int) -> F64) -> List<Point> {
  List.filled_by(71, i => place(10.0 * F64(i), aside(i)))
}

test "a ruled line has the least wobble, even if it's off center and askew" {
  found = measure(traced(i => 20.0 - 0.5 * F64(i)))
  expect found.size == 2.0 and found.degrees < 0.001
}

test "a zigzag is measured by its width and by the angle at its tips, either way along" {
  // It crosses 10 units in every 20. An arm reaches a whole zigzag away, so it hardly turns.
  tight = traced(i => [0.0, 5.0, 0.0, -5.0][i % 4])
  expect measure(tight).size.is_near(10.0, 1.0)
  expect measure(tight.reversed()).size.is_near(10.0, 1.0)

  // It crosses 10 units in every 40, so each tip turns by twice atan(10 / 40), which is 28.07.
  loose = traced(i => [0.0, 2.5, 5.0, 2.5, 0.0, -2.5, -5.0, -2.5][i % 8])
  expect measure(loose).degrees.is_near(28.07, 0.01)
  expect measure(loose.reversed()).degrees.is_near(28.07, 0.01)
}

test "a shakier hand measures shakier" {
  hand = Hand { sway: each(6.0, 14.0, 30.0, 60.0), rate: each(4.0, 9.0), speed: each(60.0, 250.0) }
  found = measure(hand.draw(straight_sides([start, place(length, 0.0)])).points())
  expect 0.6 * hand.sway < found.size < hand.sway
  expect 3.0 < found.degrees < 55.0
}

test "a tremor that only goes from left to right is seen" {
  shaken = List.filled_by(141, i => place(5.0 * F64(i), 0.0) + Point(10.0 * F64(i).sin(), 0.0))
  expect measure(shaken).size > 11.0
}

test "one slip isn't the usual wobble" {
  expect measure(traced(i => if i == 35 { 40.0 } else { 0.0 })).size < 3.0
}

test "going back over part of the plank isn't a wobble" {
  ruled = traced(_ => 0.0)
  expect measure(ruled[..30] + ruled[15..30].reversed() + ruled[15..]).degrees < 0.001
}

test "a trace that can't be measured says why" {
  ruled = traced(_ => 0.0)
  expect measure([]) fails Mishap.too_short
  expect measure(ruled[..60]) fails Mishap.too_short
  expect measure(ruled[10..]) fails Mishap.too_short
  expect measure([ruled[0], ruled[35], ruled[70]]) fails Mishap.too_quick
  expect measure(traced(i => if i % 2 == 0 { 90.0 } else { -90.0 })) fails Mishap.too_wild
}

const even_hand = Hand { sway: 0.0, speed: 150.0, pause_ms: 0.0, slows: false }

// Where a hand aims, as it goes to each of these distances along the plank in turn.
fn aims_through(hand: Hand, distances: [F64]) -> List<Point> {
  hand.draw(straight_sides(distances.map(along => place(along, 0.0)))).points()
}

fn above_level(degrees: Int) -> Point {
  angle = F64(degrees).to_radians()
  Point(angle.cos(), -angle.sin())
}

fn line_of(figure: Figure, tremor: Tremor, usual: Wobble) -> Line {
  samples = timed(tremor.added_to(Hand { ..even_hand, pause_ms: 480.0 }.draw(figure).points()))
  var drawn = Stroke(samples[0], usual)
  for sample in samples[1..] { drawn.record(sample) }
  line.steady(drawn, Smoothing {})
}

test "whichever way a hand shakes, it's measured in full, and draws a clean square and circle" {
  slants = [Point(0.8, -0.6)] + List.filled_by(12, i => above_level(15 * i))
  tremor = Tremor { direction: slants[each(0..13)] }
  aims = aims_through(even_hand, each([0.0, length], [length, 0.0]))
  found = measure(tremor.added_to(aims))
  expect 18.0 <= found.size <= 30.0

  home = Point(100.0, 100.0)
  sides =
    straight_sides([home, Point(300.0, 100.0), Point(300.0, 300.0), Point(100.0, 300.0), home])
  square = line_of(sides, tremor, found)
  expect square.corners.size == 3 and square.curve_count() == 4

  circle = Figure { sides: [arc(Point(300.0, 300.0), 100.0, 0.0, 360.0)] }
  expect line_of(circle, tremor, found).corners.is_empty()
}

test "a fine shake, a broad one and one that goes in circles are each measured in full" {
  tremor = each(
    Tremor { width: 10.0, rate: 8.0 },
    Tremor { width: 40.0, rate: 4.0 },
    Tremor { roundness: 1.0 },
  )
  found = measure(tremor.added_to(aims_through(even_hand, [0.0, length])))
  expect found.size.is_near(tremor.width, tremor.width / 4.0)
}

test "a steady hand is steady at an even pace, easing off, stopping twice or going back" {
  aims = each(
    aims_through(even_hand, [0.0, length]),
    aims_through(Hand { ..even_hand, slows: true }, [0.0, length]),
    aims_through(Hand { ..even_hand, pause_ms: 1000.0 }, [0.0, 230.0, 460.0, length]),
    aims_through(even_hand, [0.0, 400.0, 250.0, length]),
  )

  expect measure(aims).size < 3.0
}
