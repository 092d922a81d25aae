// Writes the `d` attributes of SVG paths.
import ./curves { Curve }
import ./geometry { Point }
import ./line { Line }
import ./smoothing { Smoothing }
import ./steadying
import ./stroke { Stroke }
import ./wishes { Wishes }

// Both numbers, with all their digits.
spec fn in_full(point: Point) -> [u8] { "{point.x.text()},{point.y.text()}".bytes }

// The finished line for a stroke.
pub fn steadied(stroke: Stroke, smoothing: Smoothing, wishes: Wishes = Map()) -> Text {
  // It starts and ends exactly where the hand did, however finely that was noted.
  spec first = stroke.samples[0]
  spec last = stroke.samples[stroke.samples.size - 1]
  claim result.bytes.starts_with("M" + in_full(Point { x: first.x, y: first.y }) + " C")
  claim result.bytes.ends_with(" " + in_full(Point { x: last.x, y: last.y }))

  of_line(steadying.steady(stroke, smoothing, wishes: wishes))
}

pub fn of_line(finished: Line) -> Text {
  claim result.bytes.starts_with("M" + in_full(finished.start()) + " C")
  claim result.bytes.ends_with(" " + in_full(finished.end()))

  // It has a shape's join, then the line's curves in order, and nothing else.
  claim if finished.end_to_end() returns all {
    result == match finished.join {
      some(join) => piece(finished.start(), [join], join.to)
        + " "
        + piece(finished.start(), all, finished.end())
      none => piece(finished.start(), all, finished.end())
    }
  }

  // The join goes first, so that a shape's path too ends where the hand did.
  own = along(finished.start(), finished.end_to_end())
  join = finished.join else return own
  along(finished.start(), [join]) + " " + own
}

// The curves are rounded, apart from the two ends.
spec fn piece(start: Point, curves: [Curve], end: Point) -> [u8] {
  require curves.size >= 1

  "M"
    + in_full(start)
    + curves[..curves.size - 1].flat_map(rounded_spelling)
    + spelling(curves[curves.size - 1], end)
}

fn along(start: Point, curves: [Curve]) -> Text {
  require curves.size >= 1
  spec end = curves[curves.size - 1].to
  claim result == piece(start, curves, end)
  claim result.bytes.starts_with("M" + in_full(start) + " C")
  claim result.bytes.ends_with(" " + in_full(end))

  last = curves[curves.size - 1]
  "M" + pair(start) + rounded_curves(curves[..curves.size - 1]) + curve_to(last, last.to)
}

spec fn spelling(curve: Curve, to: Point) -> [u8] {
  controls = in_full(curve.from_control.rounded()) + " " + in_full(curve.to_control.rounded())
  " C" + controls + " " + in_full(to)
}

spec fn rounded_spelling(curve: Curve) -> [u8] { spelling(curve, curve.to.rounded()) }

fn rounded_curves(curves: [Curve]) -> Text {
  claim result == curves.flat_map(rounded_spelling)
  claim result == "" or result.starts_with(" C")

  var path = ""
  for curve in curves { path.add(curve_to(curve, curve.to.rounded())) }
  path
}

fn curve_to(curve: Curve, to: Point) -> Text {
  claim result == spelling(curve, to)
  claim result.starts_with(" C") and result.bytes.ends_with(" " + in_full(to))

  " C{pair(curve.from_control.rounded())} {pair(curve.to_control.rounded())} {pair(to)}"
}

// The first point is written twice, so that one by itself is drawn as a dot.
pub fn through(points: [Point]) -> Text {
  // A raw line is shown with every one of its points, exactly.
  claim if points.first() is some(first) {
    result == "M" + in_full(first) + points.flat_map(step_to)
  }

  var path = "M{pair(points.first() else return "")}"
  for point in points { path.add(" L{pair(point)}") }
  path
}

spec fn step_to(point: Point) -> [u8] { " L" + in_full(point) }

fn pair(point: Point) -> Text {
  claim result == in_full(point)

  "{point.x.text()},{point.y.text()}"
}
