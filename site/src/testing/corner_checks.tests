// Asks the pen's rules about a line's corners, with no page.
import ../rules/geometry { Point }
import ../rules/mark { Mark }
import ../rules/smoothing { Smoothing }
import ../rules/wishing

pub fn corner_points(drawn: Mark, on_sheet: Smoothing = Smoothing {}) -> List<Point> {
  drawn.steadied(on_sheet).corners.map(corner => corner.point)
}

// The line after a press that asks for a corner, or none if that's refused.
pub fn after_asking(drawn: Mark, place: Point) -> Mark? {
  var wished = copy drawn
  wished.touches.wishes[try wishing.turn_near(drawn, place, 20.0)] = :corner
  wished
}
