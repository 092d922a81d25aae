// Reads the text of an SVG path. This goes by what's shown or saved, and is kept apart from the
// code that makes curves, so that one slip can't change both.
import ../rules/geometry { Point, Turn }
import ../rules/polyline

// Every point that a path has, with its curves' control points.
pub fn points_in(path: Str) -> List<Point> {
  path.replace("M", "").replace("C", "").replace("L", "").words().list().map(pair => {
    (x, y) = pair.cut(',')
    Point(x.to_float() else panic("no x"), (y else "").to_float() else panic("no y"))
  })
}

// A steadied line's path has one piece, or two if it's a shape's: its join, and then the line.
pub fn pieces_of(path: Str) -> List<Text> { path.split('M').list()[1..].map(piece => "M{piece}") }

// Places close together along one piece of a steadied line's path.
pub fn places_on(piece: Str) -> List<Point> { places_along(points_in(piece)) }

fn places_along(controls: [Point]) -> List<Point> {
  var fine: List<Point> = [controls[0]]
  for first in 0..controls.size - 1 by 3 {
    for step in 1..=200 {
      var between = controls[first..first + 4].map(point => point)
      for last in reverse 1..4 {
        for i in 0..last {
          between[i] = between[i].toward(between[i + 1], F64(step) / 200.0)
        }
      }

      fine.push(between[0])
    }
  }

  fine
}

// Whether the middle of the ink passes within 2 units of every place from `from` to `to`.
pub fn is_inked(path: Str, from: Point, to: Point) -> Bool {
  ink = pieces_of(path).flat_map(piece => polyline.respaced(places_on(piece), 0.25))
  polyline.respaced([from, to], 0.5).all(place => ink.any(near => near.distance_to(place) <= 2.0))
}

// The most degrees that a steadied line's path turns by within two units to each side of a place.
// It reads the path's text, so it sees a point whether or not the pen calls that a corner.
pub fn sharpest_turn(path: Str) -> F64 { sharpest_along(places_on(path)) }

fn sharpest_along(places: [Point]) -> F64 {
  even = polyline.respaced(places, 0.25)
  var most = 0.0
  for i in 8..even.size - 8 {
    most = max(most, Turn { before: even[i - 8], tip: even[i], after: even[i + 8] }.degrees())
  }

  most
}

// The control points of a shape's path. Its outline is `body`, and then `join` back to the start.
// `tail` goes on from the body to the hand's end, and is just that place if there's no tail.
pub data Outline { body: List<Point>, join: List<Point>, tail: List<Point> }

pub fn outline_of(path: Str) -> Outline {
  [join, own] = pieces_of(path).map(piece => points_in(piece)) else panic("it isn't closed")
  expect join.size == 4 and join[0] == own[0]
  fork = List.filled_by(own.size / 3 + 1, i => 3 * i).last_where(i => own[i] == join[3])
    else panic("the join leaves a gap")
  Outline { body: own[..fork + 1], join: join.reversed(), tail: own[fork..] }
}

// Whether the outline goes once round `center`, and is at least so wide and so tall.
pub fn Outline.is_ring(self, center: Point, width: F64, height: F64) -> Bool {
  places = (places_along(@body) + places_along(@join)).map(place => place - center)
  var degrees = 0.0
  for i in 1..places.size { degrees += places[i - 1].degrees_to(places[i]) }
  extent = extent_of(places)
  degrees.abs().is_near(360.0, 1.0) and extent.x >= width and extent.y >= height
}

// How wide and how tall they are.
pub fn extent_of(places: [Point]) -> Point {
  (xs, ys) = (places.map(place => place.x).sorted(), places.map(place => place.y).sorted())
  Point(xs[xs.size - 1] - xs[0], ys[ys.size - 1] - ys[0])
}

// How the ink turns from the body into the join, from the join into the body, and into any tail.
pub fn Outline.joints(self) -> List<Turn> {
  (before, tip) = (@body[@body.size - 2], @join[0])
  var joints: List<Turn> = [
    Turn { before, tip, after: @join[1] },
    Turn { before: @join[2], tip: @body[0], after: @body[1] },
  ]
  if @tail.size > 1 { joints.push(Turn { before, tip, after: @tail[1] }) }
  joints
}

// Whether there's no break in direction and no point in the join, in any tail, or in this many
// units of the body to each side. Rounding to hundredths can put a joint a little out of line.
pub fn Outline.is_smooth(self, within: Int = 10_000) -> Bool {
  body = polyline.respaced(places_along(@body), 0.25)
  steps = min(4 * within + 1, body.size)
  (leading, following) = (body[body.size - steps..], body[..steps])
  @joints().all(joint => joint.depth() < 0.015 and joint.degrees() < 5.0)
    and sharpest_along(leading + places_along(@join) + following) <= 45.0
    and sharpest_along(leading + places_along(@tail)) <= 45.0
}

pub fn are_near(found: [Point], expected: [Point], within: F64) -> Bool {
  found.size == expected.size
    and List.filled_by(found.size, i => found[i].distance_to(expected[i])).all(gap => gap <= within)
}
