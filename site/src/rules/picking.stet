// Works out which line a pointer is meant to be on.
import ./geometry { Point }
import ./line { Smoothing }
import ./mark { Mark }

const steps_per_curve = 16

// Of the lines whose hand passed within `reach`, the position of the one that's shown nearest. With
// no smoothing, they're shown raw. A tie goes to the latest, which is on top.
pub fn nearest(marks: [Mark], place: Point, reach: F64, smoothing: Smoothing?) -> Int? {
  var near = List<Int>()
  for index, drawn in reverse marks {
    if distance(place, drawn.stroke.points()) <= reach { near.push(index) }
  }

  // Smoothing a long line is too slow to do at every move, if there's no need.
  if near.size == 1 { return near[0] }
  near.min_by(index => distance(place, as_shown(marks[index], smoothing)))
}

fn as_shown(drawn: Mark, smoothing: Smoothing?) -> List<Point> {
  finished = drawn.steadied(smoothing else return drawn.stroke.points())
  finished.curves().flat_map(curve => {
    List.filled_by(steps_per_curve + 1, step => curve.point_at(F64(step) / F64(steps_per_curve)))
  })
}

fn distance(place: Point, points: [Point]) -> F64 {
  var least = place.distance_to(points[0])
  for i in 1..points.size {
    least = min(least, place.distance_to_segment(points[i - 1], points[i]))
  }

  least
}
