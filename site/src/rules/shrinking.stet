// A long handle cuts right across a small shape, and can leave only a dot. This tells when a
// shape's ink has shrunk too far.
import math { pi }
import ./curves { Curve }
import ./geometry { Point }
import ./stroke { Stroke }

// The ink keeps this share of the hand's breadth, in each of so many directions. More of a narrow
// shape's breadth is tremor, which keeping as much of it would bring back.
const share_if_round = 0.7
const share_if_narrow = 0.52
const directions = 8
const steps_per_curve = 8

// These are shares of the greatest breadth. One that's under the least may be nothing but tremor.
const round_breadth = 0.4
const least_breadth = 0.25

// But a tremor is only about a wobble wide, so a breadth of over this many was meant, however long
// the shape is.
const meant_wobbles = 3.0

pub fn has_shrunk(stroke: Stroke, ink: [Curve]) -> Bool {
  drawn = breadths(stroke.points())
  inked = breadths(ink.flat_map(curve => curve.points(steps_per_curve)))
  widest = drawn.max() else panic("there's a direction")
  is_round = drawn.all(breadth => breadth >= round_breadth * widest)
  least_share = if is_round { share_if_round } else { share_if_narrow }
  for i, breadth in drawn {
    is_meant = breadth > min(least_breadth * widest, meant_wobbles * stroke.wobble.size)
    if is_meant and inked[i] < least_share * breadth { return true }
  }

  false
}

fn breadths(points: [Point]) -> List<F64> {
  List.filled_by(directions, i => {
    angle = pi * F64(i) / F64(directions)
    way = Point(angle.cos(), angle.sin())
    var least = F64.infinity(), most = -F64.infinity()
    for point in points {
      (least, most) = (min(least, way.dot(point)), max(most, way.dot(point)))
    }

    most - least
  })
}
