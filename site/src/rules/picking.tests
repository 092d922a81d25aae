import ../testing/examples { frame }
import ../testing/hands { mark_of, polar, timed }
import ../testing/path_readers { pieces_of, places_on }
import ./mark { Mark, Pen, Touches }
import ./paths
import ./polyline
import ./shaky_hand { Hand, straight_sides }
import ./smoothing { Smoothing }

// With no smoothing, the lines are shown raw.
fn picked(marks: [Mark], place: Point, reach: F64, smoothing: Smoothing?) -> Int? {
  lines = marks.map(drawn => Frozen.of(Shown(drawn, smoothing else Smoothing {})))
  nearest(lines, place, reach, if smoothing is none { F64.infinity() } else { -F64.infinity() })
}

fn level(y: F64, sway: F64 = 0.0) -> Mark {
  drawn = Hand { sway }.draw(straight_sides([Point(0.0, y), Point(400.0, y)]))
  Mark { stroke: Frozen.of(drawn), pen: Pen {} }
}

test "the nearest line in reach is picked, and the top one of a tie" (heights: [i8; 4], y: i8) {
  gaps = heights.map(height => (Int(height) - y).abs())
  expected = gaps.find_last_where(gap => gap <= 40 and gap == gaps.min())
  marks = heights.map(height => level(F64(height)))
  expect picked(marks, Point(0.0, F64(y)), 40.0, none) == expected
}

test "a shake that crosses another line is picked there only while it's shown raw" {
  shaky = level(0.0, sway: 40.0)
  tip = shaky.stroke.points()[50..90].max_by(point => point.y) else panic("no points")
  marks = [shaky, level(tip.y - 2.0)]
  expect picked(marks, tip, 18.0, Smoothing {}) == 1
  expect picked(marks, tip, 18.0, none) == 0
}

test "a line is picked where its own Steadiness shows it" {
  shaky = level(0.0, sway: 40.0)
  loose = Mark { ..shaky, touches: Touches { steadiness: 20 } }
  ink = shaky.steadied(Smoothing { steadiness: 20 }).body().flat_map(points_on)
  tip = ink.filter(point => 100.0 < point.x < 300.0).max_by(point => point.y) else panic("no ink")
  expect picked([loose, shaky], tip, 18.0, Smoothing { steadiness: 100 }) == 0
}

test "a shape is picked by its join, though another line is in reach, but not while it's raw" {
  (wide, middle) = (frame(x: 150.0, size: 25.0), Point(175.0, 100.0))
  expect picked([wide], middle, 18.0, Smoothing {}) == 0
  expect picked([wide, level(90.0)], middle, 18.0, Smoothing {}) == 0
  expect picked([wide], middle, 18.0, none) is none
  expect picked([frame(x: 150.0, size: 24.0)], middle, 18.0, Smoothing {}) is none
}

test "a line that crosses the split is measured only on the side where it's shown" {
  (place, way) = (Point(0.0, 30.0), [Point(-100.0, 0.0), Point(100.0, 0.0)])
  expect distance(place, way, left: 40.0) == 50.0 and distance(place, way, right: 40.0) == 30.0
}

// A hurried line through these places, which may come back to its start.
fn hurried(places: [(u8, u8); 4], size: u8) -> Mark {
  turns = places.map(((x, y)) => Point(F64(Int(x) * 37 % 251), F64(Int(y) * 53 % 241)))
  back = if size % 2 == 0 { turns[0] + Point(3.0, 4.0) } else { turns[0] * 2.0 }
  mark_of(timed(polyline.respaced(turns + [back], 16.0)), 40.0 - F64(size % 37))
}

// This is the harm that must never happen. It reads the paths' text, so it goes by what's shown.
test "a press within reach of any ink finds the line whose ink is nearest" (
  ways: [([(u8, u8); 4], u8); 3],
  along: u16,
  aside: (u8, u8),
  smoothing: Smoothing,
) {
  marks = List.filled_by(3, i => hurried(ways[i].0, ways[i].1))
  inks = marks.map(drawn => {
    pieces_of(paths.steadied(drawn.stroke, smoothing)).map(piece => places_on(piece))
  })

  aimed_at = inks[along % 3].flat_map(piece => piece)
  place = aimed_at[37 * Int(along) % aimed_at.size] + polar(F64(aside.0 % 18), 7.0 * F64(aside.1))
  gaps = inks.map(pieces => pieces.map(piece => gap_to(place, piece)).sorted()[0])
  found = picked(marks, place, 18.0, smoothing) else panic("it found no line")
  expect gaps[found] <= gaps.sorted()[0] + 0.2
}

fn gap_to(place: Point, ink: [Point]) -> F64 {
  List.filled_by(ink.size - 1, i => place.distance_to_segment(ink[i], ink[i + 1])).sorted()[0]
}
