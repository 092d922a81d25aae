import random
import ../helpers { Tremor, are_near, roof_ramp_and_path, stepped }
import ./corners { Cues }
import ./mark { Pen }
import ./stroke { Sample, Stroke }
import ./wobble { Wobble }

// Short sides, with or without rests, whose turns crowd each other and are near the wobble's angle.
fn scribble(seed: u16) -> Mark {
  var dice = random.new(seed), ms = 0.0, heading = 0.0
  var drawn = Stroke(Sample(Point {}, 0.0), Wobble { size: 4.0, degrees: F64(15 + seed % 5 * 12) })
  for _ in 0..8 {
    heading += 0.4 + dice.float() * 1.4
    ms += if dice.below(2) == 0 { 500.0 } else { 0.0 }
    for _ in 0..2 + dice.below(12) {
      ms += 16.0
      drawn.record(Sample(drawn.end() + Point(heading.cos(), heading.sin()) * 4.0, ms))
    }
  }

  Mark { stroke: Frozen.of(drawn), pen: Pen {} }
}

fn corner_points(drawn: Mark, on_sheet: Smoothing = Smoothing {}) -> List<Point> {
  drawn.steadied(on_sheet).corners.map(corner => corner.point)
}

test "the roof's top stays rounded off at every setting, and its other corner stays" {
  roof = roof_ramp_and_path()[0]
  [eave, top] = roof.steadied(Smoothing {}).corners else panic("two corners")
  rounded = round_off(roof, Smoothing {}, top.station)
  on_sheet = Smoothing { steadiness: each(20, 50, 100), cues: each(Cues.pauses, :pauses_and_turns) }
  expect corner_points(rounded, on_sheet) == [eave.point]
}

// Each of these has a corner that's too gentle to ink until another has gone.
test "no corner appears when one is rounded off, nor in its place at another Steadiness" {
  drawn = scribble(each(4, 48, 53, 84, 98, 129, 141, 211, 228, 229))
  shown = corner_points(drawn)
  for corner in drawn.steadied(Smoothing {}).corners {
    rounded = round_off(drawn, Smoothing {}, corner.station)
    expect corner_points(rounded).all(point => shown.has(point) and point != corner.point)
    for steadiness in [20, 100] {
      risen = corner_points(rounded, Smoothing { steadiness }).filter(point => not shown.has(point))
      expect risen.all(point => point.distance_to(corner.point) > 16.0)
    }
  }
}

// It's none if the press is refused.
fn asked(drawn: Mark, place: Point) -> Mark? {
  var wished = copy drawn
  wished.touches.wishes[try turn_near(drawn, place, 20.0)] = :corner
  wished
}

fn asked_points(drawn: Mark, place: Point, on_sheet: Smoothing = Smoothing {}) -> List<Point> {
  corner_points(asked(drawn, place) else panic("it was refused"), on_sheet)
}

test "the ramp's corner is at its turn, from anywhere within 40 units, and at every setting" (
  on_sheet: Smoothing,
) {
  ramp = roof_ramp_and_path()[1]
  found = asked_points(ramp, Point(each(712.0, 740.0), 550.0), on_sheet)
  expect are_near(found, [Point(750.0, 550.0)], 6.0)
}

test "a straight side is refused, though there's a turn just out of reach" {
  [roof, ramp, path] = roof_ramp_and_path() else panic("three lines")
  expect asked(roof, Point(100.0, each(343.0, 350.0, 400.0, 500.0))) is none
  expect asked(ramp, Point(707.0, 550.0)) is none and asked(path, Point(750.0, 150.0)) is none
}

test "of two turns in reach, the sharper gets the corner" {
  turns = [Point(0.0, 0.0), Point(200.0, 0.0), Point(240.0, 30.0), Point(200.0, 200.0)]
  drawn = stepped(turns, 0.0, Wobble { size: 2.0, degrees: 15.0 }, Tremor { width: 0.0 })
  expect are_near(
    asked_points(drawn, Point(212.0, 9.0), Smoothing { cues: :nothing }),
    [turns[2]],
    3.0,
  )
}

test "asking where a corner was rounded off brings that corner back" {
  drawn = scribble(u16(each(0..40)))
  before = drawn.steadied(Smoothing {})
  for corner in before.corners {
    rounded = round_off(drawn, Smoothing {}, corner.station)
    expect asked_points(rounded, corner.point).has(corner.point)
  }
}

test "rounding off a corner that was asked for leaves none there at any setting" (
  on_sheet: Smoothing,
) {
  curves_only = Smoothing { cues: :nothing }
  (line, place) = each((0, Point(300.0, 100.0)), (1, Point(750.0, 550.0)))
  wished = asked(roof_ramp_and_path()[line], place) else panic("it was refused")
  [corner] = wished.steadied(curves_only).corners else panic("one corner")
  left = corner_points(round_off(wished, curves_only, corner.station), on_sheet)
  expect left.all(point => point.distance_to(place) > 100.0)
}
