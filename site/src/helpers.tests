import json
import test_tabs { BrowserTab, css, open_tab, wait }
import ./rules/geometry { Point }
import ./rules/mark { Mark, Pen }
import ./rules/plank
import ./rules/shaky_hand { Hand, straight_sides }

pub fn move_to(tab: BrowserTab, point: Point) {
  tab.point_at(css(".surface"), point.x, point.y)
  wait(16ms)
}

pub fn drag_through(tab: BrowserTab, points: [Point]) {
  move_to(tab, points[0])
  tab.pointer_down()
  for point in points[1..] { move_to(tab, point) }
  tab.pointer_up()
}

// It's 20 units from side to side, and crosses that in every 40.
pub fn zigzag_along_plank() -> List<Point> {
  List.filled_by(36, i => plank.place(20.0 * F64(i), [0.0, 10.0, 0.0, -10.0][i % 4]))
}

pub fn open_sheet() -> BrowserTab {
  tab = open_tab("/")
  tab.click("Skip for now")
  tab
}

// Two points make a straight line, which is quick to draw.
pub fn draw_level(tab: BrowserTab, y: F64) { drag_through(tab, [Point(100.0, y), Point(400.0, y)]) }

pub fn line_count(tab: BrowserTab) -> Int { tab.count(css(".steadied-lines .ink")) }

// The places that a path's pieces end at, beginning with where it starts.
pub fn stops(tab: BrowserTab, selector: Str) -> List<Point> {
  path = tab.attribute(css(selector), "d") else panic("not a path")
  path.replace(" C", " L").split_text(" L").list().map(piece => {
    (x, y) = (piece.replace("M", "").words().list().last() else "").cut(',')
    Point(x.to_float() else panic("no x"), (y else "").to_float() else panic("no y"))
  })
}

pub fn are_near(found: [Point], expected: [Point], within: F64) -> Bool {
  found.size == expected.size
    and List.filled_by(found.size, i => found[i].distance_to(expected[i])).all(gap => gap <= within)
}

pub const roof = [
  Point(100.0, 500.0), Point(100.0, 300.0), Point(300.0, 100.0), Point(500.0, 300.0),
]

pub fn shaky_roof() -> Mark {
  Mark {
    stroke: Frozen.of(Hand {}.draw(straight_sides(roof))),
    pen: Pen { ink: :plum, nib: :bold },
  }
}

// The page hears this as another tab's doing. It's far quicker than moving the pointer.
pub fn store_roof(tab: BrowserTab) {
  tab.store_file("marks/000000001-roof", json.encode(shaky_roof()).bytes)
}
