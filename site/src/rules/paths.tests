import ../testing/hands { samples_at, stroke_of }
import ../testing/path_readers { pieces_of, points_in }
import ./garden
import ./geometry { Turn }
import ./shaky_hand { Hand, straight_sides }
import ./smoothing { Smoothing }
import ./steadying
import ./stroke { Sample, Stroke }
import ./wobble { Wobble }

expect through([]) == ""
expect through([Point(1.5, 2.0), Point(-3.126, 4.0)]) == "M1.5,2 L1.5,2 L-3.126,4"

test "a straight line is one curve" {
  drawn = Hand { sway: 0.0 }.draw(straight_sides([Point(10.0, 20.0), Point(100.0, 50.0)]))
  expect of_line(steadying.steady(drawn, Smoothing {})) == "M10,20 C40,30 70,40 100,50"
}

test "writing a path doesn't move its ends" (
  first: (i16, i16),
  rest: List<(i16, i16)>,
  smoothing: Smoothing,
) {
  usual = Wobble { size: 6.0, degrees: 20.0 }
  var drawn = Stroke(Sample(Point(F64(first.0), F64(first.1)) / 97.0, 0.0), usual)
  for i, (x, y) in rest {
    drawn.record(Sample(Point(F64(x), F64(y)) / 97.0, 300.0 * F64(i)))
  }

  path = of_line(steadying.steady(drawn, smoothing))
  expect path.starts_with("M{drawn.start().x},{drawn.start().y} ")
  expect path.ends_with(" {drawn.end().x},{drawn.end().y}")
}

// An original that was made elsewhere can have any number that's in range.
test "a path's ends read back exactly, however fine they are" (first: Sample, step: (i8, i8)) {
  next = first.point() * 0.99 + Point(F64(step.0), F64(step.1)) / 7.0
  var drawn = Stroke(first, Wobble { size: 6.0, degrees: 20.0 })
  drawn.record(Sample { x: next.x, y: next.y, ms: first.ms })
  for path in [steadied(drawn, Smoothing {}), through(drawn.points())] {
    expect points_in(path).first() == first.point() and points_in(path).last() == next
  }
}

// Where each two of a line's own curves meet, with the control point to each side. closing.tests
// looks at where they meet a shape's join.
fn joints_in(path: Str) -> List<Turn> {
  points = points_in(pieces_of(path).last() else panic("no path"))
  List.filled_by(points.size / 3 - 1, i => {
    Turn { before: points[3 * i + 2], tip: points[3 * i + 3], after: points[3 * i + 4] }
  })
}

// Curves that slowed to a stop where they met would keep every claim, and could still make a kink.
test "the garden's ink runs straight on wherever there's no corner, and doesn't stop there" {
  smoothing = Smoothing {
    steadiness: each(25, 50, 100),
    corner_mode: each(:pauses_and_turns, :nothing),
  }

  var count = 0
  for drawn in garden.marks() {
    finished = steadying.steady(drawn.stroke, smoothing)
    for joint in joints_in(of_line(finished)) {
      if finished.corners.any(corner => corner.point.distance_to(joint.tip) < 0.01) { continue }
      expect joint.tip.distance_to(joint.before) > 1.0 and joint.tip.distance_to(joint.after) > 1.0
      expect joint.degrees() < 0.5
      count += 1
    }
  }

  // The wheel and the sun have joints at any steadiness.
  expect count >= 4
}

// This reads the path's text, so it doesn't rely on how the code measures its own ink.
test "a scribble's path turns by more than the wobble at each corner, and nowhere else" (
  steps: List<(i8, i8, Bool)>,
  size: u8,
  degrees: u8,
  smoothing: Smoothing,
) {
  var moments: List<(Int, Int, Int)> = [(0, 0, 0)]
  for (right, down, rests) in steps {
    (x, y, ms) = moments[moments.size - 1]
    moments.push((x + right, y + down, ms + if rests { 600 } else { 16 }))
  }

  drawn = stroke_of(samples_at(moments), 2.0 + F64(size) / 8.0, degrees: F64(90 - degrees % 91))
  finished = steadying.steady(drawn, smoothing)
  joints = joints_in(of_line(finished))
  var next = 0
  for i, run in finished.runs {
    for joint in joints[next..next + run.knots.size - 2] {
      // Rounding to hundredths can put a joint this far out of line.
      expect joint.depth() < 0.015
    }

    next += run.knots.size - 1
    if finished.corners.get(i) is some(corner) {
      expect joints[next - 1].tip.distance_to(corner.point) < 0.01
      expect joints[next - 1].degrees() > drawn.wobble.degrees
    }
  }

  if finished.tail is not none {
    expect joints[next - 1].depth() < 0.015
    next += 1
  }

  expect next == joints.size + 1
}

test "a corner that would be inked at 25 degrees is dropped under a larger wobble" {
  moments = [(0, 0, 0), (11, 62, 16), (-63, 12, 32), (-149, 84, 632), (-54, 161, 1232)]
  angles = [20.0, 38.0].map(degrees => {
    drawn = stroke_of(samples_at(moments), 21.0, degrees: degrees)
    joints = joints_in(steadied(drawn, Smoothing { steadiness: 80 }))
    joints.map(joint => joint.degrees().round()).filter(angle => angle > 0.0)
  })

  // Its sharper neighbor stays.
  expect angles == [[25.0, 101.0], [97.0]]
}
