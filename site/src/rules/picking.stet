// Works out which line a pointer is meant to be on.
import ./curves { Curve }
import ./geometry { Point }
import ./shown { Shown }

// Straight steps follow a curve to within this many units.
const tolerance = 0.05

// Of the lines whose ink or hand passed within `reach`, the position of the one that's shown
// nearest. They're shown raw to the left of `split`, and steadied to the right. A tie goes to the
// latest, which is on top.
pub fn nearest(lines: [Frozen<Shown>], place: Point, reach: F64, split: F64) -> Int? {
  var near = List<(Int, F64)>()
  for index, shown in reverse lines {
    raw = shown.stroke.points()
    var gap = distance(place, raw, right: split)
    for curve in shown.finished.all_curves() {
      gap = min(gap, distance(place, points_on(curve), left: split))
    }

    if gap <= reach or distance(place, raw) <= reach { near.push((index, gap)) }
  }

  near.min_by(((_, gap)) => gap)?.0
}

// The more its control points are out of step, the more steps it needs. In n steps, they stray from
// it by at most 0.75 * bend / n².
fn points_on(curve: Curve) -> List<Point> {
  bend = max(
    (curve.from + curve.to_control - curve.from_control * 2.0).length(),
    (curve.from_control + curve.to - curve.to_control * 2.0).length(),
  )
  curve.points((0.75 * bend / tolerance).sqrt().ceil().to_int_clamped(low: 1))
}

// To as much of the way through `points` as lies between `left` and `right`.
fn distance(
  place: Point,
  points: [Point],
  left: F64 = -F64.infinity(),
  right: F64 = F64.infinity(),
) -> F64 {
  var least = F64.infinity()
  for i, to in points {
    from = points[max(i - 1, 0)]
    if max(from.x, to.x) < left or min(from.x, to.x) > right { continue }
    least =
      min(least, place.distance_to_segment(cut(from, to, left, right), cut(to, from, left, right)))
  }

  least
}

// The end of a step, moved along it until it's between `left` and `right`.
fn cut(end: Point, other: Point, left: F64, right: F64) -> Point {
  x = end.x.clamp(left, right)
  if x == end.x { end } else { end.toward(other, (x - end.x) / (other.x - end.x)) }
}
