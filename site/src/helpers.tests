import test_tabs { BrowserTab, css, wait }
import ./rules/geometry { Point }
import ./rules/plank

pub fn move_to(tab: BrowserTab, point: Point) {
  tab.point_at(css(".surface"), point.x, point.y)
  wait(16ms)
}

pub fn drag_through(tab: BrowserTab, points: [Point]) {
  move_to(tab, points[0])
  tab.pointer_down()
  for point in points[1..] { move_to(tab, point) }
  tab.pointer_up()
}

// It's 20 units from side to side, and crosses that in every 40.
pub fn zigzag_along_plank() -> List<Point> {
  List.filled_by(36, i => plank.place(20.0 * F64(i), [0.0, 10.0, 0.0, -10.0][i % 4]))
}
