// Works out which line a pointer is meant to be on.
import ./closing
import ./curves { Curve }
import ./geometry { Point }
import ./line { Smoothing }
import ./mark { Mark }

const steps_per_curve = 16

// Of the lines whose hand passed within `reach`, or whose gap is closed there, the position of the
// one that's shown nearest. With no smoothing, they're shown raw. A tie goes to the latest, which
// is on top.
pub fn nearest(marks: [Mark], place: Point, reach: F64, smoothing: Smoothing?) -> Int? {
  var near = List<Int>()
  for index, drawn in reverse marks {
    var way = drawn.stroke.points()
    if smoothing is not none and closing.is_shape(drawn.stroke) { way.push(drawn.stroke.start()) }
    if distance(place, way) <= reach { near.push(index) }
  }

  // Smoothing a long line is too slow to do at every move, if there's no need.
  if near.size == 1 { return near[0] }
  near.min_by(index => distance(place, as_shown(marks[index], smoothing)))
}

fn as_shown(drawn: Mark, smoothing: Smoothing?) -> List<Point> {
  finished = drawn.steadied(smoothing else return drawn.stroke.points())
  var shown = finished.curves().flat_map(points_on)
  if finished.join is some(join) { shown.append(points_on(join).reversed()) }
  shown
}

fn points_on(curve: Curve) -> List<Point> {
  List.filled_by(steps_per_curve + 1, step => curve.point_at(F64(step) / F64(steps_per_curve)))
}

fn distance(place: Point, points: [Point]) -> F64 {
  var least = place.distance_to(points[0])
  for i in 1..points.size {
    least = min(least, place.distance_to_segment(points[i - 1], points[i]))
  }

  least
}
