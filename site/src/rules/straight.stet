// At a low steadiness, a hand that jerks or stops dead can put a point in the ink of a line that it
// drew straight. This tells when that has happened.
import ./curves { Curve }
import ./geometry { Point, Turn }
import ./polyline
import ./stroke { Stroke }

// A point is a turn of over this many degrees, within two units to each side.
const pointed_degrees = 45.0
const spacing = 0.5
const spacings_per_arm = 4

// Noting two places to a hundredth can put them this much farther apart.
const rounding = 0.02

const tilts_to_try = 20

pub fn has_false_point(stroke: Stroke, ink: [Curve]) -> Bool {
  not keeps_its_heading(ink) and is_within_wobble(stroke) and comes_to_point(ink)
}

// Whether the hand went somewhere, and only strayed or fell back by its wobble on the way.
fn is_within_wobble(stroke: Stroke) -> Bool {
  (points, width) = (stroke.points(), stroke.wobble.size + rounding)
  span = stroke.end() - stroke.start()
  span.length() > width
    and most_fallen_back(points, span.unit()) <= width
    and fits_band(points, span, width)
}

fn most_fallen_back(points: [Point], ahead: Point) -> F64 {
  var farthest = ahead.dot(points[0]), most = 0.0
  for point in points {
    farthest = max(farthest, ahead.dot(point))
    most = max(most, farthest - ahead.dot(point))
  }

  most
}

// The ends may be anywhere in the band, so this tilts it away from `span` until it's narrowest.
fn fits_band(points: [Point], span: Point, width: F64) -> Bool {
  aside = Point(-span.y, span.x).unit()
  var low = span.unit() * (span.dot(span) - width * width).sqrt() - aside * width
  var high = low + aside * (2.0 * width)
  for _ in 0..tilts_to_try {
    ahead = low.toward(high, 0.5)
    top = points.max_by(point => ahead.cross(point)) else panic("a stroke has a point")
    bottom = points.min_by(point => ahead.cross(point)) else panic("a stroke has a point")
    if ahead.unit().cross(top - bottom) <= width { return true }
    if ahead.dot(top - bottom) > 0.0 { low = ahead } else { high = ahead }
  }

  false
}

fn comes_to_point(ink: [Curve]) -> Bool {
  var fine: List<Point> = [ink[0].from]
  for curve in ink {
    longest = polyline.length([curve.from, curve.from_control, curve.to_control, curve.to])
    steps = (longest / spacing).ceil().to_int_clamped(low: 1)
    fine.extend(curve.points(steps)[1..])
  }

  even = polyline.respaced(fine, spacing)
  for i in spacings_per_arm..even.size - spacings_per_arm {
    turn = Turn {
      before: even[i - spacings_per_arm],
      tip: even[i],
      after: even[i + spacings_per_arm],
    }

    if turn.degrees() > pointed_degrees { return true }
  }

  false
}

// Ink whose control points all lead this nearly one way can't have a point, and is quick to tell.
fn keeps_its_heading(ink: [Curve]) -> Bool {
  heading = ink[ink.size - 1].to - ink[0].from
  ink.all(curve => {
    legs = [
      curve.from_control - curve.from,
      curve.to_control - curve.from_control,
      curve.to - curve.to_control,
    ]
    legs.all(leg => heading.degrees_to(leg).abs() <= pointed_degrees / 2.0)
  })
}
