// Writes the `d` attributes of SVG paths.
import ./geometry { Point }
import ./line { Line }

pub fn of_line(finished: Line) -> Text {
  var path = "M{pair(finished.start())}"
  for run in finished.runs {
    for curve in run.curves() {
      path.add(" C{pair(curve.from_control)} {pair(curve.to_control)} {pair(curve.to)}")
    }
  }

  path
}

// The first point is written twice, so that one by itself is drawn as a dot.
pub fn through(points: [Point]) -> Text {
  var path = "M{pair(points.first() else return "")}"
  for point in points { path.add(" L{pair(point)}") }
  path
}

fn pair(point: Point) -> Text { "{point.x.round_to(2)},{point.y.round_to(2)}" }
