// Measures a hand's wobble from its try at a straight line.
import ./geometry { Point }
import ./polyline
import ./shake
import ./stroke { Sample }
import ./wobble { Wobble, arm_length }

// The plank lies at a slant, since a level one wouldn't show a slow sway from left to right.
pub const start = Point(220.0, 530.0)
pub const direction = Point(0.8, -0.6)
pub const length = 700.0

// Setting off and stopping aren't wobble, so this much of each end isn't measured. It's also how
// near to each end the hand has to get.
const margin = 80.0
const fewest_points = 18
const stretches = 3

// A slip is one part of the plank, up to this long, where the hand strays much farther than it does
// along the rest, and farther than its swings could account for.
const longest_slip = 180
const slip_over_rest = 3.0
const slip_over_swing = 1.5
const units_between_tries = 10

// Even a ruled line is a staircase of pixels.
const finest_pixels = 2.0

// A trace is too wild only if it's wider than both of these, since a phone's plank is small.
const widest_size = 120.0
const widest_pixels = 60.0

// Both arms of a turn have to fit between the margins, with room to move along.
const longest_arm = (length - 2.0 * margin) / 3.0

pub table Mishap | advice: Str {
  too_short      | "That didn’t cross the whole plank. Go from one ring to the other."
  too_quick      | "That was too quick to measure. Take two or three seconds over it."
  too_wild       | "That wandered too far from the plank to measure. Have another go."
}

// The place that is `along` the plank from its start, and `aside` from its middle line.
pub fn place(along: F64, aside: F64) -> Point {
  start + direction * along + Point(-direction.y, direction.x) * aside
}

// The trace may go either way. Its shape shows any sway across the plank, however slow or uneven,
// but only its timing shows how much of a shake runs along it. The trace is in the sheet's units,
// of which a screen's pixel is `pixel`, and the wobble is in pixels.
pub fn measure(trace: [Sample], pixel: F64 = 1.0) -> Wobble {
  crossing = crossing_of(trace.map(sample => sample.point()))
  swing = shake.width(trace, point => is_between_margins(leveled(point)), pixel: pixel)
  finest_size = finest_pixels * pixel
  slip = slip_in(crossing, swing, finest_size)
  size = max(max(usual_sway(crossing, slip), swing), finest_size)
  if not (size <= max(widest_size, widest_pixels * pixel)) { fail Mishap.too_wild }

  // On a small sheet, a fine wobble's arms would be short enough to follow the pixels' staircase.
  arm = min(max(arm_length(size), arm_length(finest_pixels) * pixel), longest_arm)
  Wobble { size, degrees: usual_turn(clear_of(slip, crossing), arm) }.scaled(1.0 / pixel)
}

// The opposite of `place`: x is how far along the plank a point is, and y how far aside.
fn leveled(point: Point) -> Point {
  Point(direction.dot(point - start), direction.cross(point - start))
}

fn is_between_margins(level: Point) -> Bool { margin < level.x < length - margin }

// The points between the margins, from when the hand first reached one end until it reached the
// other. They're turned so that x runs along the plank the way that the hand went.
fn crossing_of(trace: [Point]) -> List<Point> {
  level = trace.map(leveled)
  near_start = level.find_where(point => point.x <= margin) else fail Mishap.too_short
  near_end = level.find_where(point => point.x >= length - margin) else fail Mishap.too_short
  middle = level[min(near_start, near_end)..max(near_start, near_end)].filter(is_between_margins)
  if middle.size < fewest_points { fail Mishap.too_quick }
  if near_start < near_end { middle } else { middle.map(point => Point(length - point.x, point.y)) }
}

// How far along the crossing its slip begins, if it has one.
fn slip_in(crossing: [Point], swing: F64, finest_size: F64) -> Int? {
  whole = width_round_bow(crossing)
  if whole < max(slip_over_swing * swing, finest_size) { return none }

  // If the rest is as good as ruled, even a small slip stands out.
  var slip: Int? = none, narrowest = max(whole / slip_over_rest, finest_size)
  for from in 0..length.to_int_clamped() - longest_slip by units_between_tries {
    rest = clear_of(from, crossing)
    if rest.size < fewest_points { continue }
    width = width_round_bow(rest)
    if width < narrowest { (slip, narrowest) = (from, width) }
  }

  slip
}

fn clear_of(slip: Int?, points: [Point]) -> List<Point> {
  from = slip else return points
  points.filter(point => not (F64(from) <= point.x <= F64(from + longest_slip)))
}

// The width of the band that holds every point, round the parabola that fits them best. That's too
// stiff to follow a slip, or a slow sway.
fn width_round_bow(points: [Point]) -> F64 {
  aside = offsets_from_best_line(points)
  bow = offsets_from_best_line(points.map(point => Point(point.x, point.x * point.x)))
  offsets = offsets_from_best_line(List.filled_by(points.size, i => Point(bow[i], aside[i])))
  percentile(offsets, 100) - percentile(offsets, 0)
}

// The width of the band that holds nine points in ten. Each stretch is held to a line of its own,
// because drifting off center or bowing gently isn't wobble.
fn usual_sway(crossing: [Point], slip: Int?) -> F64 {
  var offsets = List<F64>()
  for i in 0..stretches {
    stretch = crossing[crossing.size * i / stretches..crossing.size * (i + 1) / stretches]
    counted = clear_of(slip, stretch)
    if not counted.is_empty() { offsets.append(offsets_from_best_line(counted)) }
  }

  percentile(offsets, 95) - percentile(offsets, 5)
}

fn offsets_from_best_line(points: [Point]) -> List<F64> {
  center = polyline.center(points)
  spread = points.map(point => point - center)
  run = spread.sum(step => step.x * step.x)
  slope = if run > 0.0 { spread.sum(step => step.x * step.y) / run } else { 0.0 }
  spread.map(step => step.y - slope * step.x)
}

// The angle that nine in ten of the hand's turns stay within. Only the points that break new ground
// count, or going back over a part would be taken for a wobble of 180 degrees.
fn usual_turn(crossing: [Point], arm: F64) -> F64 {
  var onward = List<Point>()
  for point in crossing {
    if onward.last() is some(latest) and point.x <= latest.x { continue }
    onward.push(point)
  }

  turns = List.filled_by(onward.size, i => polyline.turn_at(onward, i, arm))

  // An arm that's cut short by the trace's end would exaggerate its turn.
  whole = turns.filter(turn => {
    min(turn.tip.distance_to(turn.before), turn.tip.distance_to(turn.after)) >= arm
  })

  if whole.is_empty() { fail Mishap.too_quick }
  percentile(whole.map(turn => turn.degrees()), 90)
}

fn percentile(values: [F64], percent: Int) -> F64 {
  values.sorted()[((values.size - 1) * percent + 50) / 100]
}
