import random
import ../testing/corner_checks { after_asking, corner_points }
import ../testing/examples { roof_ramp_and_path }
import ../testing/hands { Tremor, mark_of, no_tremor, polar, walked }
import ../testing/path_readers { are_near }
import ./mark { Pen, Touches }
import ./shaky_hand { Figure, Hand, arc }
import ./smoothing { CornerMode }
import ./stroke { Sample, Stroke }
import ./wobble { Wobble }

// Short sides, with or without rests, whose turns crowd each other and are near the wobble's angle.
fn crowded_turns(seed: u16) -> Mark {
  var dice = random.new(seed), ms = 0.0, heading = 0.0
  var drawn = Stroke(Sample(Point {}, 0.0), Wobble { size: 4.0, degrees: F64(15 + seed % 5 * 12) })
  for _ in 0..8 {
    heading += 0.4 + dice.float() * 1.4
    ms += if dice.below(2) == 0 { 500.0 } else { 0.0 }
    for _ in 0..2 + dice.below(12) {
      ms += 16.0
      drawn.record(Sample(drawn.end() + Point(heading.cos(), heading.sin()) * 4.0, ms))
    }
  }

  Mark { stroke: Frozen.of(drawn), pen: Pen {} }
}

test "the roof's top stays rounded off at every setting, and its other corner stays" {
  drawn = roof_ramp_and_path()[0]
  [eave, top] = drawn.steadied(Smoothing {}).corners else panic("two corners")
  rounded = round_off(drawn, Smoothing {}, top.station)
  on_sheet = Smoothing {
    steadiness: each(20, 50, 100),
    corner_mode: each(CornerMode.pauses, :pauses_and_turns),
  }

  expect corner_points(rounded, on_sheet) == [eave.point]
}

// Each of these has a corner that's too gentle to ink until another has gone.
test "no corner appears when one is rounded off, nor in its place at another Steadiness" {
  drawn = crowded_turns(each(4, 48, 53, 84, 98, 129, 141, 211, 228, 229))
  shown = corner_points(drawn)
  for corner in drawn.steadied(Smoothing {}).corners {
    rounded = round_off(drawn, Smoothing {}, corner.station)
    expect corner_points(rounded).all(point => shown.has(point) and point != corner.point)
    for steadiness in [20, 100] {
      risen = corner_points(rounded, Smoothing { steadiness }).filter(point => not shown.has(point))
      expect risen.all(point => point.distance_to(corner.point) > 16.0)
    }
  }
}

fn asked_points(drawn: Mark, place: Point, on_sheet: Smoothing = Smoothing {}) -> List<Point> {
  corner_points(after_asking(drawn, place) else panic("it was refused"), on_sheet)
}

test "the ramp's corner is at its turn, from anywhere within 40 units, and at every setting" (
  on_sheet: Smoothing,
) {
  drawn = roof_ramp_and_path()[1]
  found = asked_points(drawn, Point(each(712.0, 740.0), 550.0), on_sheet)
  expect are_near(found, [Point(750.0, 550.0)], 6.0)
}

test "a straight side is refused, though there's a turn just out of reach" {
  [roof_line, ramp_line, path_line] = roof_ramp_and_path() else panic("three lines")
  expect after_asking(roof_line, Point(100.0, each(343.0, 350.0, 400.0, 500.0))) is none
  expect after_asking(ramp_line, Point(707.0, 550.0)) is none
    and after_asking(path_line, Point(750.0, 150.0)) is none
}

test "of two turns in reach, the sharper gets the corner" {
  turns = [Point(0.0, 0.0), Point(200.0, 0.0), Point(240.0, 30.0), Point(200.0, 200.0)]
  drawn = mark_of(walked(turns), 2.0, degrees: 15.0)
  expect are_near(
    asked_points(drawn, Point(212.0, 9.0), Smoothing { corner_mode: :nothing }),
    [turns[2]],
    3.0,
  )
}

test "asking where a corner was rounded off brings that corner back" {
  drawn = crowded_turns(u16(each(0..40)))
  before = drawn.steadied(Smoothing {})
  for corner in before.corners {
    rounded = round_off(drawn, Smoothing {}, corner.station)
    expect asked_points(rounded, corner.point).has(corner.point)
  }
}

test "rounding off a corner that was asked for leaves none there at any setting" (
  on_sheet: Smoothing,
) {
  curves_only = Smoothing { corner_mode: :nothing }
  (line, place) = each((0, Point(300.0, 100.0)), (1, Point(750.0, 550.0)))
  wished = after_asking(roof_ramp_and_path()[line], place) else panic("it was refused")
  [corner] = wished.steadied(curves_only).corners else panic("one corner")
  left = corner_points(round_off(wished, curves_only, corner.station), on_sheet)
  expect left.all(point => point.distance_to(place) > 100.0)
}

// The turn is at the origin, between sides of 300 units that each take 0.8 s.
fn hurried_turn(degrees: F64, size: F64, tremor: Tremor) -> Mark {
  mark_of(walked([Point(-300.0, 0.0), Point {}, polar(300.0, degrees)], tremor: tremor), size)
}

// Anything from no shake to one as wide as the wobble, five to eight times a second.
fn slanted_tremor(size: F64, choice: u8) -> Tremor {
  Tremor {
    width: size * F64(choice % 3) / 2.0,
    rate: 5.0 + F64(choice % 4),
    roundness: F64(choice % 5) / 4.0,
    phase: F64(choice),
  }
}

// What presses all along the line would ask for.
fn stations_asked_along(drawn: Mark) -> List<Int> {
  points = drawn.stroke.points()
  List
    .filled_by(points.size / 4, i => points[4 * i])
    .filter_map(place => turn_near(drawn, place, 20.0))
}

test "a hurried turn between long sides gets one corner, wherever it's asked for" (choice: u8) {
  set_time_limit(3m)
  size = [2.0, 4.0, 8.0, 16.0, 25.0, 40.0][choice / 43]
  drawn = hurried_turn(each(30.0, -45.0, 60.0, 90.0), size, slanted_tremor(size, choice))
  var pressed = copy drawn
  for places in drawn.stroke.points().chunks(4) {
    pressed = after_asking(pressed, places[0]) else continue
  }

  expect pressed.touches.wishes.size == 1
  expect are_near(
    asked_points(drawn, Point {}, Smoothing { steadiness: 80 }),
    [Point {}],
    max(size, 6.0),
  )
}

test "a steady hand's turn is judged to within two degrees, however large its wobble" {
  size = each(2.0, 8.0, 25.0)
  expect after_asking(hurried_turn(19.0, size, no_tremor), Point {}) is none
  expect asked_points(hurried_turn(22.0, size, no_tremor), Point {}).size == 1
}

// The next three are the harm that must never happen, and don't rely on how a turn is measured.
test "a turn that's gentler than the wobble's angle is refused, however long its sides" (
  choice: u8,
  degrees: u8,
) {
  size = [2.0, 4.0, 8.0, 16.0, 25.0, 40.0][choice / 43]
  expect stations_asked_along(hurried_turn(F64(degrees % 17), size, slanted_tremor(size, choice)))
    .is_empty()
}

test "no wish gives a corner to a hand that stays within its wobble of a straight line" (
  jerks: [(u8, u8, Bool); 24],
  size: u8,
  station: u8,
  on_sheet: Smoothing,
) {
  usual = Wobble { size: 2.0 + F64(size) / 4.0, degrees: 0.0 }
  var stroke = Stroke(Sample(Point {}, 0.0), usual), along = 0.0, ms = 0.0
  for (onward, across, rests) in jerks {
    along += F64(onward) / 4.0
    ms += if rests { 600.0 } else { 16.0 }
    stroke.record(Sample(Point(along, (usual.size - 0.02) * F64(across) / 255.0), ms))
  }

  // An original can ask for any stations, even ones that the line doesn't have.
  wishes = Map.of(List.filled_by(100, i => 7 * i - station), at => (at, Wish.corner))
  drawn = Mark { stroke: Frozen.of(stroke), pen: Pen {}, touches: Touches { wishes } }
  expect stations_asked_along(drawn).is_empty() and corner_points(drawn, on_sheet).is_empty()
}

test "a wide arc has no long straight sides, so it's refused all along" {
  hand = Hand { sway: each(0.0, 8.0, 24.0), speed: each(80.0, 200.0) }
  stroke = hand.draw(Figure { sides: [arc(Point {}, each(200.0, 400.0), 0.0, 120.0)] })
  expect stations_asked_along(Mark { stroke: Frozen.of(stroke), pen: Pen {} }).is_empty()
}

test "a notch in a straight line is a turn, though the sides beyond it are in line" {
  turns = [(0.0, 0.0), (200.0, 0.0), (220.0, -17.0), (240.0, 0.0), (440.0, 0.0)].map(
    ((x, y)) => Point(x, y)
  )
  drawn = mark_of(walked(turns), 4.0, degrees: 15.0)
  expect are_near(
    asked_points(drawn, turns[2], Smoothing { corner_mode: :nothing }),
    [turns[2]],
    4.0,
  )
}

test "a corner that's too gentle at one Steadiness is dropped only there" {
  drawn = hurried_turn(25.0, 8.0, Tremor { width: 8.0, roundness: 1.0 })
  counts = [20, 50].map(steadiness => asked_points(drawn, Point {}, Smoothing { steadiness }).size)
  expect counts == [0, 1]
}

test "a hurried turn that the hand rounded, or that has others beside it, can be asked for" {
  hand = Hand { sway: each(0.0, 10.0), speed: 300.0, pause_ms: 0.0, slows: false }
  rounded =
    [Point(-300.0, 0.0)] + arc(Point(-23.09, 40.0), 40.0, -90.0, -30.0) + [Point(150.0, 259.8)]
  hexagon = [
    Point(-300.0, 173.2),
    Point(-200.0, 0.0),
    Point {},
    Point(100.0, 173.2),
    Point(0.0, 346.4),
  ]
  stroke = hand.draw(Figure { sides: [each(rounded, hexagon.map(point => point))] })
  drawn = Mark { stroke: Frozen.of(stroke), pen: Pen {} }
  expect are_near(
    asked_points(drawn, Point {}, Smoothing { corner_mode: :nothing }),
    [Point {}],
    10.0,
  )
}
