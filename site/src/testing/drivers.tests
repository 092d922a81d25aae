// Works the page as a person would, and reads back what it shows.
import json
import test_tabs { BrowserTab, css, open_tab, wait }
import ../rules/drawing_file { Original }
import ../rules/geometry { Point, Turn }
import ../rules/mark { Mark }
import ../rules/smoothing { Smoothing }
import ./examples { roof_ramp_and_path, shaky_roof }
import ./path_readers { points_in }

pub fn move_to(tab: BrowserTab, point: Point) {
  tab.point_at(css(".surface"), point.x, point.y)
  wait(16ms)
}

pub fn drag_through(tab: BrowserTab, points: [Point]) {
  move_to(tab, points[0])
  tab.pointer_down()
  for point in points[1..] { move_to(tab, point) }
  tab.pointer_up()
}

pub fn open_sheet() -> BrowserTab {
  tab = open_tab("/")
  tab.click("Skip for now")
  tab
}

// Two points make a straight line, which is quick to draw.
pub fn draw_level(tab: BrowserTab, y: F64) { drag_through(tab, [Point(100.0, y), Point(400.0, y)]) }

pub fn line_count(tab: BrowserTab) -> Int { tab.count(css(".steadied-lines .ink")) }

// The places that a path's pieces end at, beginning with where it starts.
pub fn stops(tab: BrowserTab, selector: Str) -> List<Point> {
  path = tab.attribute(css(selector), "d") else panic("not a path")
  path.replace(" C", " L")
    .split_text(" L")
    .list()
    .map(piece => { points_in(piece).last() else panic("no point") })
}

// The page hears this as another tab's doing. It's far quicker than moving the pointer.
pub fn store_roof(tab: BrowserTab) {
  tab.store_file("marks/000000001-roof", json.encode(shaky_roof()).bytes)
}

pub fn choose_file(tab: BrowserTab, bytes: [u8]) {
  tab.add_file("drawing.json", "application/json", bytes)
  tab.type("Open original", "drawing.json")
}

// The waits keep this press and the next from passing for bounces.
pub fn answer(tab: BrowserTab, label: Str) {
  wait(400ms)
  tab.click(label)
  wait(400ms)
}

pub fn clear_sheet(tab: BrowserTab) {
  tab.click("Clear")
  answer(tab, "Clear the sheet")
}

// What the Steadiness and Corners controls show.
pub fn shown_smoothing(tab: BrowserTab) -> Text {
  "{tab.texts(css("output"))[0]} {tab.value("Corners")}"
}

// The lines are opened from an original, on a blank sheet.
pub fn open_with(marks: [Mark], smoothing: Smoothing = Smoothing {}) -> BrowserTab {
  tab = open_sheet()
  choose_file(tab, Original { smoothing, marks }.write())
  tab
}

// The lines are opened, and "Touch up" is in hand.
pub fn open_to_touch_up(marks: List<Mark> = roof_ramp_and_path()) -> BrowserTab {
  tab = open_with(marks)
  tab.press("t")
  tab
}

// The wait keeps this from passing for a bounce.
pub fn poke(tab: BrowserTab, x: F64, y: F64) {
  wait(1s)
  drag_through(tab, [Point(x, y)])
}

// One attribute of each steadied line, from the bottom of the pile.
pub fn inked(tab: BrowserTab, name: Str) -> List<Text> {
  List.filled_by(line_count(tab), i => {
    tab.attribute(css(".steadied-lines .ink:nth-of-type({i + 1})"), name) else panic("no line")
  })
}

// Where the nth line's ink turns by over 5° between two curves, going by its path alone.
pub fn inked_corners(tab: BrowserTab, number: Int) -> List<Point> {
  points = points_in(inked(tab, "d")[number - 1])
  var found = List<Point>()
  for i in 3..points.size - 1 by 3 {
    turn = Turn { before: points[i - 1], tip: points[i], after: points[i + 1] }
    if turn.degrees() > 5.0 { found.push(turn.tip) }
  }

  found
}

pub fn chosen_line(tab: BrowserTab) -> Text? {
  if tab.count(css(".chosen")) == 0 { none } else { tab.attribute(css(".chosen"), "aria-label") }
}

pub fn saved_picture(tab: BrowserTab) -> Text {
  tab.click("Save picture")
  (tab.downloads().last() else panic("nothing was saved")).text()
}
