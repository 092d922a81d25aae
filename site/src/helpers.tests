import json
import math { pi }
import test_tabs { BrowserTab, css, open_tab, wait }
import ./rules/drawing_file { Original }
import ./rules/geometry { Point, Turn }
import ./rules/smoothing { Smoothing }
import ./rules/mark { Mark, Pen }
import ./rules/plank
import ./rules/polyline
import ./rules/shaky_hand { Hand, straight_sides }
import ./rules/stroke { Sample, Stroke }
import ./rules/wobble { Wobble }

pub fn move_to(tab: BrowserTab, point: Point) {
  tab.point_at(css(".surface"), point.x, point.y)
  wait(16ms)
}

pub fn drag_through(tab: BrowserTab, points: [Point]) {
  move_to(tab, points[0])
  tab.pointer_down()
  for point in points[1..] { move_to(tab, point) }
  tab.pointer_up()
}

// It's 20 units from side to side, and crosses that in every 40.
pub fn zigzag_along_plank() -> List<Point> {
  List.filled_by(36, i => plank.place(20.0 * F64(i), [0.0, 10.0, 0.0, -10.0][i % 4]))
}

// The same points, 16 ms apart.
pub fn timed(points: [Point]) -> List<Sample> {
  List.filled_by(points.size, i => Sample(points[i], 16.0 * F64(i)))
}

// A sine wave that's `width` from tip to tip, `rate` times a second. With a `roundness` of 0 it
// goes to and fro along `direction`, and with 1 it goes in circles.
pub data Tremor {
  width: F64 = 24.0,
  rate: F64 = 5.0,
  direction: Point = Point(0.8, -0.6),
  roundness: F64 = 0.0,
  phase: F64 = 0.0,
}

pub fn Tremor.at(self, ms: F64) -> Point {
  beat = 2.0 * pi * @rate * ms / 1000.0 + @phase
  across = Point(-@direction.y, @direction.x) * @roundness
  (@direction * beat.sin() + across * beat.cos()) * (@width / 2.0)
}

// The aims are 16 ms apart.
pub fn Tremor.added_to(self, aims: [Point]) -> List<Point> {
  List.filled_by(aims.size, i => aims[i] + @at(16.0 * F64(i)))
}

pub fn open_sheet() -> BrowserTab {
  tab = open_tab("/")
  tab.click("Skip for now")
  tab
}

// Two points make a straight line, which is quick to draw.
pub fn draw_level(tab: BrowserTab, y: F64) { drag_through(tab, [Point(100.0, y), Point(400.0, y)]) }

pub fn line_count(tab: BrowserTab) -> Int { tab.count(css(".steadied-lines .ink")) }

// The places that a path's pieces end at, beginning with where it starts.
pub fn stops(tab: BrowserTab, selector: Str) -> List<Point> {
  path = tab.attribute(css(selector), "d") else panic("not a path")
  path.replace(" C", " L")
    .split_text(" L")
    .list()
    .map(piece => { points_in(piece).last() else panic("no point") })
}

// Every point that a path has, with its curves' control points.
pub fn points_in(path: Str) -> List<Point> {
  path.replace("M", "").replace("C", "").replace("L", "").words().list().map(pair => {
    (x, y) = pair.cut(',')
    Point(x.to_float() else panic("no x"), (y else "").to_float() else panic("no y"))
  })
}

// A steadied line's path has one piece, or two if it's a shape's: its join, and then the line.
pub fn pieces_of(path: Str) -> List<Text> { path.split('M').list()[1..].map(piece => "M{piece}") }

// Places close together along one piece of a steadied line's path.
pub fn places_on(piece: Str) -> List<Point> { places_along(points_in(piece)) }

fn places_along(controls: [Point]) -> List<Point> {
  var fine: List<Point> = [controls[0]]
  for first in 0..controls.size - 1 by 3 {
    for step in 1..=200 {
      var between = controls[first..first + 4].map(point => point)
      for last in reverse 1..4 {
        for i in 0..last {
          between[i] = between[i].toward(between[i + 1], F64(step) / 200.0)
        }
      }

      fine.push(between[0])
    }
  }

  fine
}

// Whether the middle of the ink passes within 2 units of every place from `from` to `to`.
pub fn is_inked(path: Str, from: Point, to: Point) -> Bool {
  ink = pieces_of(path).flat_map(piece => polyline.respaced(places_on(piece), 0.25))
  polyline.respaced([from, to], 0.5).all(place => ink.any(near => near.distance_to(place) <= 2.0))
}

// The most degrees that a steadied line's path turns by within two units to each side of a place.
// It reads the path's text, so it sees a point whether or not the pen calls that a corner.
pub fn sharpest_turn(path: Str) -> F64 { sharpest_along(places_on(path)) }

fn sharpest_along(places: [Point]) -> F64 {
  even = polyline.respaced(places, 0.25)
  var most = 0.0
  for i in 8..even.size - 8 {
    most = max(most, Turn { before: even[i - 8], tip: even[i], after: even[i + 8] }.degrees())
  }

  most
}

// The control points of a shape's path. Its outline is `body`, and then `join` back to the start.
// `tail` goes on from the body to the hand's end, and is just that place if there's no tail.
pub data Outline { body: List<Point>, join: List<Point>, tail: List<Point> }

pub fn outline_of(path: Str) -> Outline {
  [join, own] = pieces_of(path).map(piece => points_in(piece)) else panic("it isn't closed")
  expect join.size == 4 and join[0] == own[0]
  fork = List.filled_by(own.size / 3 + 1, i => 3 * i).last_where(i => own[i] == join[3])
    else panic("the join leaves a gap")
  Outline { body: own[..fork + 1], join: join.reversed(), tail: own[fork..] }
}

// Whether the outline goes once round `center`, and is at least so wide and so tall.
pub fn Outline.is_ring(self, center: Point, width: F64, height: F64) -> Bool {
  places = (places_along(@body) + places_along(@join)).map(place => place - center)
  var degrees = 0.0
  for i in 1..places.size { degrees += places[i - 1].degrees_to(places[i]) }
  extent = extent_of(places)
  degrees.abs().is_near(360.0, 1.0) and extent.x >= width and extent.y >= height
}

// How wide and how tall they are.
pub fn extent_of(places: [Point]) -> Point {
  (xs, ys) = (places.map(place => place.x).sorted(), places.map(place => place.y).sorted())
  Point(xs[xs.size - 1] - xs[0], ys[ys.size - 1] - ys[0])
}

// How the ink turns from the body into the join, from the join into the body, and into any tail.
pub fn Outline.joints(self) -> List<Turn> {
  (before, tip) = (@body[@body.size - 2], @join[0])
  var joints: List<Turn> = [
    Turn { before, tip, after: @join[1] },
    Turn { before: @join[2], tip: @body[0], after: @body[1] },
  ]
  if @tail.size > 1 { joints.push(Turn { before, tip, after: @tail[1] }) }
  joints
}

// Whether there's no break in direction and no point in the join, in any tail, or in this many
// units of the body to each side. Rounding to hundredths can put a joint a little out of line.
pub fn Outline.is_smooth(self, within: Int = 10_000) -> Bool {
  body = polyline.respaced(places_along(@body), 0.25)
  steps = min(4 * within + 1, body.size)
  (leading, following) = (body[body.size - steps..], body[..steps])
  @joints().all(joint => joint.depth() < 0.015 and joint.degrees() < 5.0)
    and sharpest_along(leading + places_along(@join) + following) <= 45.0
    and sharpest_along(leading + places_along(@tail)) <= 45.0
}

pub fn are_near(found: [Point], expected: [Point], within: F64) -> Bool {
  found.size == expected.size
    and List.filled_by(found.size, i => found[i].distance_to(expected[i])).all(gap => gap <= within)
}

pub const roof = [
  Point(100.0, 500.0), Point(100.0, 300.0), Point(300.0, 100.0), Point(500.0, 300.0),
]

// Each side is 50 equal steps, 16 ms apart, and the hand rests for `rest_ms` at each turn.
pub fn stepped(turns: [Point], rest_ms: F64, usual: Wobble, tremor: Tremor) -> Mark {
  var drawn = Stroke(Sample(turns[0] + tremor.at(0.0), 0.0), usual)
  for step in 0..50 * (turns.size - 1) {
    side = step / 50
    aim = turns[side].toward(turns[side + 1], F64(step % 50 + 1) / 50.0)
    ms = 16.0 * F64(step + 1) + rest_ms * F64(side)
    drawn.record(Sample(aim + tremor.at(ms), ms))
  }

  Mark { stroke: Frozen.of(drawn), pen: Pen {} }
}

// It's Brook and Fine, by a hand that's still, but was measured with a wobble of `size` and 20°.
pub fn ruled(turns: [(F64, F64)], size: F64 = 10.0) -> Mark {
  usual = Wobble { size, degrees: 20.0 }
  drawn = stepped(turns.map(((x, y)) => Point(x, y)), 480.0, usual, Tremor { width: 0.0 })
  Mark { ..drawn, pen: Pen { ink: :brook, nib: :fine } }
}

// It has the same pen, and its points are `ms_apart`.
pub fn traced(points: [Point], size: F64, ms_apart: F64 = 16.0) -> Mark {
  var drawn = Stroke(Sample(points[0], 0.0), Wobble { size, degrees: 20.0 })
  for i in 1..points.size { drawn.record(Sample(points[i], ms_apart * F64(i))) }
  Mark { stroke: Frozen.of(drawn), pen: Pen { ink: :brook, nib: :fine } }
}

// The step of this length that's so many degrees clockwise from three o'clock.
pub fn polar(length: F64, degrees: F64) -> Point {
  Point(degrees.to_radians().cos(), degrees.to_radians().sin()) * length
}

// A square that begins in the middle of its top, at (200, 100), and finishes at (`x`, `y`).
pub fn frame(x: F64 = 184.0, y: F64 = 100.0, size: F64 = 10.0) -> Mark {
  turns = [(300.0, 100.0), (300.0, 300.0), (100.0, 300.0), (100.0, 100.0)]
  ruled([(200.0, 100.0)] + turns + [(x, y)], size: size)
}

pub const ramp = [Point(550.0, 550.0), Point(750.0, 550.0), Point(910.0, 420.0)]
pub const garden_path = [Point(550.0, 150.0), Point(750.0, 150.0), Point(950.0, 115.0)]

pub fn roof_ramp_and_path() -> List<Mark> {
  (usual, still) = (Wobble { size: 4.0, degrees: 15.0 }, Tremor { width: 0.0 })
  [
    stepped(roof, 480.0, usual, still),
    stepped(ramp, 0.0, usual, still),
    stepped(garden_path, 480.0, usual, still),
  ]
}

// A hurried turn of 60° and a straight line, by a very shaky hand.
pub fn shaky_turn_and_level() -> List<Mark> {
  usual = Wobble { size: 25.0, degrees: 20.0 }
  tremor = Tremor { rate: 6.0, direction: Point(1.0, 0.0), roundness: 1.0 }
  [
    stepped([Point(100.0, 550.0), Point(400.0, 550.0), Point(550.0, 290.0)], 0.0, usual, tremor),
    stepped([Point(100.0, 100.0), Point(400.0, 100.0), Point(700.0, 100.0)], 0.0, usual, tremor),
  ]
}

pub fn shaky_roof() -> Mark {
  Mark {
    stroke: Frozen.of(Hand {}.draw(straight_sides(roof))),
    pen: Pen { ink: :plum, nib: :bold },
  }
}

// The page hears this as another tab's doing. It's far quicker than moving the pointer.
pub fn store_roof(tab: BrowserTab) {
  tab.store_file("marks/000000001-roof", json.encode(shaky_roof()).bytes)
}

pub fn choose_file(tab: BrowserTab, bytes: [u8]) {
  tab.add_file("drawing.json", "application/json", bytes)
  tab.type("Open original", "drawing.json")
}

// The waits keep this press and the next from passing for bounces.
pub fn answer(tab: BrowserTab, label: Str) {
  wait(400ms)
  tab.click(label)
  wait(400ms)
}

pub fn clear_sheet(tab: BrowserTab) {
  tab.click("Clear")
  answer(tab, "Clear the sheet")
}

// So wide a wobble makes its line quick to smooth.
pub fn very_large_original() -> Text {
  var drawn = Stroke(Sample { x: 0.0, y: 0.0, ms: 0 }, Wobble { size: 1000.0, degrees: 180.0 })
  for i in 1..200 {
    drawn.record(Sample { x: 20_000.0 * F64(i % 2), y: 0.0, ms: 0 })
  }

  marks = [Mark { stroke: Frozen.of(drawn), pen: Pen {} }]
  Original { smoothing: Smoothing {}, marks }.write()
}

// One line, saved at 30% with "None, only curves".
pub fn curves_only_original() -> Text {
  drawn = Hand {}.draw(straight_sides([Point(600.0, 100.0), Point(800.0, 200.0)]))
  marks = [Mark { stroke: Frozen.of(drawn), pen: Pen {} }]
  Original { smoothing: Smoothing { steadiness: 30, corner_mode: :nothing }, marks }.write()
}

// What the Steadiness and Corners controls show.
pub fn shown_smoothing(tab: BrowserTab) -> Text {
  "{tab.texts(css("output"))[0]} {tab.value("Corners")}"
}

// The lines are opened from an original, on a blank sheet.
pub fn open_with(marks: [Mark], smoothing: Smoothing = Smoothing {}) -> BrowserTab {
  tab = open_sheet()
  choose_file(tab, Original { smoothing, marks }.write())
  tab
}

// The lines are opened, and "Touch up" is in hand.
pub fn open_to_touch_up(marks: List<Mark> = roof_ramp_and_path()) -> BrowserTab {
  tab = open_with(marks)
  tab.press("t")
  tab
}

// The wait keeps this from passing for a bounce.
pub fn poke(tab: BrowserTab, x: F64, y: F64) {
  wait(1s)
  drag_through(tab, [Point(x, y)])
}

// One attribute of each steadied line, from the bottom of the pile.
pub fn inked(tab: BrowserTab, name: Str) -> List<Text> {
  List.filled_by(line_count(tab), i => {
    tab.attribute(css(".steadied-lines .ink:nth-of-type({i + 1})"), name) else panic("no line")
  })
}

// Where the nth line's ink turns by over 5° between two curves, going by its path alone.
pub fn inked_corners(tab: BrowserTab, number: Int) -> List<Point> {
  points = points_in(inked(tab, "d")[number - 1])
  var found = List<Point>()
  for i in 3..points.size - 1 by 3 {
    turn = Turn { before: points[i - 1], tip: points[i], after: points[i + 1] }
    if turn.degrees() > 5.0 { found.push(turn.tip) }
  }

  found
}

pub fn chosen_line(tab: BrowserTab) -> Text? {
  if tab.count(css(".chosen")) == 0 { none } else { tab.attribute(css(".chosen"), "aria-label") }
}

pub fn saved_picture(tab: BrowserTab) -> Text {
  tab.click("Save picture")
  (tab.downloads().last() else panic("nothing was saved")).text()
}
