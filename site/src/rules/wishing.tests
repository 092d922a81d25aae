import random
import ../helpers { roof_ramp_and_path }
import ./corners { Cues }
import ./mark { Pen }
import ./stroke { Sample, Stroke }
import ./wobble { Wobble }

// Short sides, with or without rests, whose turns crowd each other and are near the wobble's angle.
fn scribble(seed: u16) -> Mark {
  var dice = random.new(seed), ms = 0.0, heading = 0.0
  var drawn = Stroke(Sample(Point {}, 0.0), Wobble { size: 4.0, degrees: F64(15 + seed % 5 * 12) })
  for _ in 0..8 {
    heading += 0.4 + dice.float() * 1.4
    ms += if dice.below(2) == 0 { 500.0 } else { 0.0 }
    for _ in 0..2 + dice.below(12) {
      ms += 16.0
      drawn.record(Sample(drawn.end() + Point(heading.cos(), heading.sin()) * 4.0, ms))
    }
  }

  Mark { stroke: Frozen.of(drawn), pen: Pen {} }
}

fn corner_points(drawn: Mark, on_sheet: Smoothing = Smoothing {}) -> List<Point> {
  drawn.steadied(on_sheet).corners.map(corner => corner.point)
}

test "the roof's top stays rounded off at every setting, and its other corner stays" {
  roof = roof_ramp_and_path()[0]
  [eave, top] = roof.steadied(Smoothing {}).corners else panic("two corners")
  rounded = round_off(roof, Smoothing {}, top.station)
  on_sheet = Smoothing { steadiness: each(20, 50, 100), cues: each(Cues.pauses, :pauses_and_turns) }
  expect corner_points(rounded, on_sheet) == [eave.point]
}

// Each of these has a corner that's too gentle to ink until another has gone.
test "no corner appears when one is rounded off, nor in its place at another Steadiness" {
  drawn = scribble(each(4, 48, 53, 84, 98, 129, 141, 211, 228, 229))
  shown = corner_points(drawn)
  for corner in drawn.steadied(Smoothing {}).corners {
    rounded = round_off(drawn, Smoothing {}, corner.station)
    expect corner_points(rounded).all(point => shown.has(point) and point != corner.point)
    for steadiness in [20, 100] {
      risen = corner_points(rounded, Smoothing { steadiness }).filter(point => not shown.has(point))
      expect risen.all(point => point.distance_to(corner.point) > 16.0)
    }
  }
}
