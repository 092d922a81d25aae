// Measuring along a list of points that are joined by straight steps.
import ./geometry { Point, Turn }

// A place that is `share` of the way from the point at `index` to the next one.
pub data Waypoint { index: Int, share: F64 }

pub fn length(points: [Point]) -> F64 {
  var total = 0.0
  for i in 1..points.size { total += points[i - 1].distance_to(points[i]) }
  total
}

// Cuts the line into equal parts of at most `spacing`. The two ends aren't among the waypoints.
pub fn waypoints(points: [Point], spacing: F64) -> List<Waypoint> {
  total = length(points)
  parts = (total / spacing).ceil().to_int_clamped(low: 1)
  var found = List<Waypoint>(), walked = 0.0
  for index in 0..points.size - 1 {
    step = points[index].distance_to(points[index + 1])
    while found.size + 1 < parts {
      beyond = total * F64(found.size + 1) / F64(parts) - walked
      if beyond >= step { break }
      found.push(Waypoint { index, share: if beyond > 0.0 { beyond / step } else { 0.0 } })
    }

    walked += step
  }

  found
}

// The same line, through points that are evenly spaced. There are always at least two.
pub fn respaced(points: [Point], spacing: F64) -> List<Point> {
  require points.size >= 1
  claim result.size >= 2
  claim identical(result.first(), points.first()) and identical(result.last(), points.last())

  var even: List<Point> = [points[0]]
  even.append(waypoints(points, spacing).map(waypoint => {
    points[waypoint.index].toward(points[waypoint.index + 1], waypoint.share)
  }))

  even.push(points[points.size - 1])
  even
}

// The nearest index before `from` (if `step` is -1) or after it (if it's 1) whose point is at least
// `distance` away. If the line ends first, it's that end.
pub fn reach(points: [Point], from: Int, step: Int, distance: F64) -> Int {
  var at = from
  while 0 <= at + step < points.size and points[at].distance_to(points[from]) < distance {
    at += step
  }

  at
}

pub fn turn_at(points: [Point], index: Int, arm: F64) -> Turn {
  Turn {
    before: points[reach(points, index, -1, arm)],
    tip: points[index],
    after: points[reach(points, index, 1, arm)],
  }
}

pub fn center(points: [Point]) -> Point {
  require points.size >= 1

  var total = Point {}
  for point in points { total += point }
  total / F64(points.size)
}
