// Fits a few clean curves to evenly spaced points.
import ./geometry { Point }
import ./polyline

const sweeps_per_round = 6
const shortest_span_to_split = 6

// A curve whose ends are closer than this share of its length is nearly half a circle. One curve
// can't do that well, and two of them make an egg.
const shortest_chord = 0.72

// That only matters for a bend that's this many tolerances long. Splitting a tighter one would
// make it pointed.
const broad_bend = 20.0

// This keeps a knot still when too few points have a say in it.
const damping = 0.001

const steps_to_measure = 16

// A cubic Bézier curve.
pub data Curve { from: Point, from_control: Point, to_control: Point, to: Point }

// Where two curves meet. They share its velocity, so they can't make a corner there. `index` is the
// point that the knot stands for, and the velocity is the step from one point to the next.
pub data Knot { point: Point, velocity: Point, index: Int }

// A smooth part of a line, from one end or corner to the next.
pub type Run { pub readonly knots: List<Knot> }
  claim @knots.size >= 2
  claim every k in 1..@knots.size { @knots[k - 1].index < @knots[k].index }

pub fn Run.start(self) -> Point { @knots[0].point }
pub fn Run.end(self) -> Point { @knots[@knots.size - 1].point }

pub fn Run.first_curve(self) -> Curve { curve_between(@knots[0], @knots[1]) }

pub fn Run.last_curve(self) -> Curve {
  curve_between(@knots[@knots.size - 2], @knots[@knots.size - 1])
}

pub fn Run.curves(self) -> List<Curve> {
  claim result.size == @knots.size - 1
  claim identical(result[0].from, @start()) and identical(result[result.size - 1].to, @end())
  claim identical(result[0], @first_curve()) and identical(result[result.size - 1], @last_curve())
  claim every k in 1..result.size {
    meet_smoothly(result[k - 1], result[k], @knots[k - 1], @knots[k], @knots[k + 1])
  }

  List.filled_by(@knots.size - 1, i => curve_between(@knots[i], @knots[i + 1]))
}

// How many steps of its points it stands for.
pub fn Run.steps(self) -> Int { @knots[@knots.size - 1].index - @knots[0].index }

// A knot that could be added this many steps from the start, and would leave the ink as it is.
pub fn Run.knot_at(self, step: Int) -> Knot {
  claim result.index == @knots[0].index + step

  index = @knots[0].index + step
  k = @knots.partition_point(knot => knot.index < index).clamp(1, @knots.size - 1)
  (curve, span) =
    (curve_between(@knots[k - 1], @knots[k]), F64(@knots[k].index - @knots[k - 1].index))
  t = F64(index - @knots[k - 1].index) / span
  Knot { point: curve.point_at(t), velocity: curve.velocity_at(t) / span, index }
}

// The first so many steps of it. The new end is rounded, as a path would have it.
pub fn Run.up_to(self, step: Int) -> Run {
  require 0 < step
  claim identical(result.start(), @start())

  end = @knot_at(step)
  var knots: List<Knot> = [@knots[0]]
  for knot in @knots[1..] {
    if knot.index >= end.index { break }
    knots.push(knot)
  }

  knots.push(Knot { ..end, point: end.point.rounded() })
  Run { knots }
}

// The same run, but for its first so many steps, which become one curve that sets off this way.
pub fn Run.setting_off(self, heading: Point, step: Int) -> Run {
  require 0 < step < @steps()
  claim identical(result.start(), @start()) and identical(result.end(), @end())

  met = @knot_at(step)
  speed = met.velocity.length()
  span = (@start().distance_to(met.point) / speed).round().to_int_clamped(1, 2 * step)
  start = Knot { point: @start(), velocity: heading * speed, index: met.index - span }
  rest = @knots.find_where(knot => knot.index > met.index) else panic("its end is later")
  Run { knots: [start, met] + @knots[rest..] }
}

// The ink arrives at `knot` and leaves it in one direction: one control point lies behind it along
// its velocity, and the next lies ahead.
spec fn meet_smoothly(first: Curve, second: Curve, before: Knot, knot: Knot, after: Knot) -> Bool {
  (behind, ahead) = (knot.index - before.index, after.index - knot.index)
  behind > 0
    and ahead > 0
    and identical(first.to, knot.point)
    and identical(second.from, knot.point)
    and identical(first.to_control, knot.point - knot.velocity * (F64(behind) / 3.0))
    and identical(second.from_control, knot.point + knot.velocity * (F64(ahead) / 3.0))
}

// So the ink neither veers nor turns back there. The limits keep the floats' own rounding small.
pub proof fn has_no_kink(first: Curve, second: Curve, before: Knot, knot: Knot, after: Knot) {
  require meet_smoothly(first, second, before, knot, after)
  require knot.index - before.index <= 3000, after.index - knot.index <= 3000
  require knot.point.x.abs() <= 30_000.0, knot.point.y.abs() <= 30_000.0
  require knot.velocity.x.abs() <= 100.0, knot.velocity.y.abs() <= 100.0

  spec arriving = first.to - first.to_control
  spec leaving = second.from_control - second.from
  claim arriving.cross(leaving).abs() <= 0.0001 and arriving.dot(leaving) >= -0.0001

  // Each control point is a third of its span away, in steps of the velocity.
  third_is_in_range(knot.index - before.index)
  third_is_in_range(after.index - knot.index)
  (behind, ahead) = (F64(knot.index - before.index) / 3.0, F64(after.index - knot.index) / 3.0)
  steps_line_up(knot.point, knot.velocity, behind, ahead)
}

proof fn third_is_in_range(span: Int) {
  require 0 < span <= 3000
  claim 0.0 <= F64(span) / 3.0 <= 1001.0
}

proof fn steps_line_up(point: Point, velocity: Point, behind: F64, ahead: F64) {
  require 0.0 <= behind <= 1001.0, 0.0 <= ahead <= 1001.0
  require point.x.abs() <= 30_000.0, point.y.abs() <= 30_000.0
  require velocity.x.abs() <= 100.0, velocity.y.abs() <= 100.0

  spec arriving = point - (point - velocity * behind)
  spec leaving = (point + velocity * ahead) - point
  claim arriving.cross(leaving).abs() <= 0.0001
  claim arriving.dot(leaving) >= -0.0001
}

pub fn curve_between(from: Knot, to: Knot) -> Curve {
  third = F64(to.index - from.index) / 3.0
  Curve {
    from: from.point,
    from_control: from.point + from.velocity * third,
    to_control: to.point - to.velocity * third,
    to: to.point,
  }
}

pub fn Curve.point_at(self, t: F64) -> Point {
  s = 1.0 - t
  (a, b, c, d) = (s * s * s, 3.0 * s * s * t, 3.0 * s * t * t, t * t * t)
  Point(
    a * @from.x + b * @from_control.x + c * @to_control.x + d * @to.x,
    a * @from.y + b * @from_control.y + c * @to_control.y + d * @to.y,
  )
}

// Its two ends, and the places that cut it into so many steps.
pub fn Curve.points(self, steps: Int) -> List<Point> {
  require steps >= 1

  List.filled_by(steps + 1, step => @point_at(F64(step) / F64(steps)))
}

pub fn Curve.velocity_at(self, t: F64) -> Point {
  (first, second, third) = (@from_control - @from, @to_control - @from_control, @to - @to_control)
  first.toward(second, t).toward(second.toward(third, t), t) * 3.0
}

// The radius of its tightest bend, which is next to nothing if it doubles back.
pub fn Curve.tightest_radius(self) -> F64 {
  var least = F64.infinity()
  for step in 0..steps_to_measure {
    (from, to) = (F64(step) / F64(steps_to_measure), F64(step + 1) / F64(steps_to_measure))
    turned = @velocity_at(from).degrees_to(@velocity_at(to)).abs().to_radians()
    if turned > 0.0 {
      least = min(least, @point_at(from).distance_to(@point_at(to)) / turned)
    }
  }

  least
}

// Begins with a straight line, bends it, and adds knots only where it misses by over `tolerance`.
pub fn fit(points: [Point], tolerance: F64) -> Run {
  require points.size >= 2
  claim identical(result.start(), points[0]) and identical(result.end(), points[points.size - 1])

  last = points.size - 1
  velocity = (points[last] - points[0]) / F64(last)
  var run = Run {
    knots: [
      Knot { point: points[0], velocity, index: 0 },
      Knot { point: points[last], velocity, index: last },
    ],
  }

  if points.all(point => point.distance_to_segment(points[0], points[last]) <= tolerance) {
    return run
  }

  loop {
    run.relax(points)
    if not run.split_misses(points, tolerance) { return run }
  }
}

// Moves one knot at a time to where it fits best. The two ends may turn, but they never move.
fn Run.relax(edit self, points: [Point]) {
  claim identical(@start(), old @start()) and identical(@end(), old @end())

  for turn in 0..sweeps_per_round * @knots.size {
    k = turn % @knots.size
    pull = pull_on(@knots, k, points)
    if k == 0 or k == @knots.size - 1 {
      @knots[k].velocity += pull.on_velocity / pull.velocity_weight
    } else {
      (shift, push) = pull.solve()
      @knots[k].point += shift
      @knots[k].velocity += push
    }
  }
}

// The sums for a least squares fit of one knot's point and velocity, with all the others held.
data Pull {
  on_point: Point = Point {},
  on_velocity: Point = Point {},
  point_weight: F64 = damping,
  velocity_weight: F64 = damping,
  shared_weight: F64 = 0.0,
}

// The best changes to the knot's point and to its velocity.
fn Pull.solve(self) -> (Point, Point) {
  determinant = @point_weight * @velocity_weight - @shared_weight * @shared_weight
  shift = @on_point * @velocity_weight - @on_velocity * @shared_weight
  push = @on_velocity * @point_weight - @on_point * @shared_weight
  (shift / determinant, push / determinant)
}

fn pull_on(knots: [Knot], k: Int, points: [Point]) -> Pull {
  var pull = Pull {}
  for span in max(k - 1, 0)..min(k + 1, knots.size - 1) {
    (from, to) = (knots[span].index, knots[span + 1].index)
    curve = curve_between(knots[span], knots[span + 1])
    for index in from..to {
      miss = points[index] - curve.point_at(F64(index - from) / F64(to - from))

      // These are Hermite's weights: how much the knot's point and velocity move the curve here.
      steps_away = F64(index - knots[k].index)
      nearness = 1.0 - steps_away.abs() / F64(to - from)
      by_point = nearness * nearness * (3.0 - 2.0 * nearness)
      by_velocity = nearness * nearness * steps_away
      pull.on_point += miss * by_point
      pull.on_velocity += miss * by_velocity
      pull.point_weight += by_point * by_point
      pull.velocity_weight += by_velocity * by_velocity
      pull.shared_weight += by_point * by_velocity
    }
  }

  pull
}

// Returns whether any curve had to be split.
fn Run.split_misses(edit self, points: [Point], tolerance: F64) -> Bool {
  claim identical(@start(), old @start()) and identical(@end(), old @end())

  size_before = @knots.size
  for k in reverse 1..size_before {
    (from, to) = (@knots[k - 1], @knots[k])
    if to.index - from.index >= shortest_span_to_split and misses(from, to, points, tolerance) {
      index = (from.index + to.index) / 2
      velocity = (points[index + 1] - points[index - 1]) / 2.0
      @knots.insert(k, Knot { point: points[index], velocity, index })
    }
  }

  @knots.size > size_before
}

fn misses(from: Knot, to: Knot, points: [Point], tolerance: F64) -> Bool {
  length = polyline.length(points[from.index..to.index + 1])
  is_broad = length > broad_bend * tolerance
  if is_broad and from.point.distance_to(to.point) < shortest_chord * length { return true }

  curve = curve_between(from, to)
  for index in from.index..=to.index {
    t = F64(index - from.index) / F64(to.index - from.index)
    if curve.point_at(t).distance_to(points[index]) > tolerance { return true }
  }

  false
}
