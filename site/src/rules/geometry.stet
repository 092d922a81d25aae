// A place on the sheet, or the step from one place to another. y points down.
pub data Point { x: F64 = 0.0, y: F64 = 0.0 }
pub Point is vector

pub fn Point.new(x: F64, y: F64) -> Point { Point { x, y } }

pub fn Point.dot(self, other: Point) -> F64 { @x * other.x + @y * other.y }
pub fn Point.cross(self, other: Point) -> F64 { @x * other.y - @y * other.x }
pub fn Point.length(self) -> F64 { @dot(self).sqrt() }
pub fn Point.distance_to(self, other: Point) -> F64 { (other - self).length() }

// To a hundredth of a unit, which is finer than any screen shows.
pub fn Point.rounded(self) -> Point {
  claim if @x.abs() <= 1e6 { (result.x - @x).abs() <= 0.00501 }
  claim if @y.abs() <= 1e6 { (result.y - @y).abs() <= 0.00501 }

  Point((@x * 100.0).round() / 100.0, (@y * 100.0).round() / 100.0)
}

// The same direction at a length of 1. A step of zero has no direction, and stays zero.
pub fn Point.unit(self) -> Point {
  length = @length()
  if length == 0.0 { self } else { self / length }
}

// The place that is `share` of the way from here to `other`.
pub fn Point.toward(self, other: Point, share: F64) -> Point { self + (other - self) * share }

// The angle from this direction to another, from -180 to 180. Clockwise is positive.
pub fn Point.degrees_to(self, other: Point) -> F64 {
  // A step of zero has no direction, and atan2 can make 180 of it.
  if self == Point {} or other == Point {} { return 0.0 }
  @cross(other).atan2(@dot(other)).to_degrees()
}

pub fn Point.distance_to_segment(self, from: Point, to: Point) -> F64 {
  segment = to - from
  along = (self - from).dot(segment)
  if along <= 0.0 { return @distance_to(from) }
  if along >= segment.dot(segment) { return @distance_to(to) }
  (self - from).cross(segment).abs() / segment.length()
}

// A change of direction: the hand came from `before`, turned at `tip` and went on to `after`.
pub data Turn { before: Point, tip: Point, after: Point }

// The turn between the same ends, by way of another tip.
pub fn Turn.through(self, tip: Point) -> Turn { Turn { ..self, tip } }

pub fn Turn.signed_degrees(self) -> F64 { (@tip - @before).degrees_to(@after - @tip) }

// This is 0 for going straight on, and 180 for doubling back.
pub fn Turn.degrees(self) -> F64 { @signed_degrees().abs() }

// How far the tip sticks out from the short cut between the turn's two ends.
pub fn Turn.depth(self) -> F64 { @tip.distance_to_segment(@before, @after) }
