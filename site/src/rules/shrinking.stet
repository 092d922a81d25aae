// A long handle cuts right across a small shape, and can leave only a dot. This tells when a
// shape's ink has shrunk too far.
import math { pi }
import ./curves { Curve }
import ./geometry { Point }
import ./stroke { Stroke }

// The ink keeps this share of the hand's breadth, in each of so many directions.
const least_share = 0.7
const directions = 8
const steps_per_curve = 8

// A shape that's more slender than this isn't round, and its breadth may be mostly tremor.
const most_slender = 4.0

pub fn has_shrunk(stroke: Stroke, ink: [Curve]) -> Bool {
  drawn = breadths(stroke.points())
  inked = breadths(ink.flat_map(curve => {
    List.filled_by(steps_per_curve + 1, step => curve.point_at(F64(step) / F64(steps_per_curve)))
  }))

  widest = drawn.max() else panic("there's a direction")
  for i, breadth in drawn {
    is_meant = breadth > min(widest / most_slender, 3.0 * stroke.wobble.size)
    if is_meant and inked[i] < least_share * breadth { return true }
  }

  false
}

fn breadths(points: [Point]) -> List<F64> {
  List.filled_by(directions, i => {
    angle = pi * F64(i) / F64(directions)
    way = Point(angle.cos(), angle.sin())
    var least = F64.infinity(), most = -F64.infinity()
    for point in points {
      (least, most) = (min(least, way.dot(point)), max(most, way.dot(point)))
    }

    most - least
  })
}
