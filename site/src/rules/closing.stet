// Closes a shape that nearly meets itself. Its ends may not move, so the outline goes through its
// start, and an end that's off the outline is left as a tail.
import math { pi }
import ./curves { Curve, Knot, Run }
import ./geometry { Point, Turn }
import ./line { Line }
import ./stroke { Stroke }
import ./track { Station, stations_per_arm }
import ./wobble { Wobble, arm_length }

// These are in wobbles, from where the hand began.
const widest_gap = 2.0
const least_reach = 4.0

// Floats can't hold hundredths exactly, and that mustn't decide a distance that's just on a limit.
const hair = 1e-9

// A quick hand's tremor isn't averaged away, and its crest can pass for any gentler turn.
const least_sharp_degrees = 40.0

// These are in units. A bend of radius 2.5 turns by 45° within two units to each side.
const pointed_radius = 3.0
const shortest_curve = 2.0

// Each cut at one end is tried with each at the other, so skipping some saves most of the time.
// This is a quarter of an arm.
const steps_between_cuts = 3

// Each curve beside a tail is searched in this many steps, for the place that's nearest its end.
const steps_beside_tail = 8

pub fn is_shape(stroke: Stroke) -> Bool {
  (start, size) = (stroke.start(), stroke.wobble.size)
  start.distance_to(stroke.end()) <= widest_gap * size + hair
    and stroke.samples.any(sample => start.distance_to(sample.point()) > least_reach * size + hair)
}

// It has a join, and goes by way of the same corners as `open`, between the same ends.
spec fn closes(shape: Line, open: Line) -> Bool {
  shape.join is not none
    and identical(shape.corners, open.corners)
    and identical(shape.start(), open.start())
    and identical(shape.end(), open.end())
}

pub fn close(open: Line, stations: [Station], wobble: Wobble) -> Line {
  proved require open.join is none
  claim closes(result, open)
  claim adds_no_small_corner(result, stations, wobble)

  (first, last) = (open.first_run().first_curve(), open.last_run().last_curve())
  if hand_turns_there(stations, wobble) and sharp_join(first, last, wobble) is some(join) {
    return open.closed(open.runs, join)
  }

  gentlest(open, wobble)
}

// A circle's ends make a turn too, but then its last and first stretches are bent as well. So the
// turn has to be sharp, and larger than the wobble, even after three times their bends are taken
// away.
fn hand_turns_there(stations: [Station], wobble: Wobble) -> Bool {
  claim if result { is_large(hand_turn(stations), wobble) }

  (turn, half) = (hand_turn(stations), half_stretch(stations))
  if half == 0 or not wobble.is_smaller_than(turn) { return false }
  leaving = track.turn_at(stations, half, half).signed_degrees()
  arriving = track.turn_at(stations, stations.size - 1 - half, half).signed_degrees()
  bent = max(turn.signed_degrees().sign() * (arriving + leaving), 0.0)
  kink = turn.degrees() - 3.0 * bent
  arm = min(min(turn.before.length(), turn.after.length()), arm_length(wobble.size))
  kink > max(least_sharp_degrees, wobble.degrees)
    and arm * (kink / 2.0).to_radians().sin() > wobble.size
}

// The track's last stretch and its first, laid end to end, so that a step across the gap isn't a
// turn.
fn hand_turn(stations: [Station]) -> Turn {
  (last, stretch) = (stations.size - 1, 2 * half_stretch(stations))
  if stretch == 0 {
    return Turn { before: Point {}, tip: Point {}, after: Point {} }
  }

  Turn {
    before: stations[last - stretch].aim - stations[last].aim,
    tip: Point {},
    after: stations[stretch].aim - stations[0].aim,
  }
}

// A small shape's stretches are shorter, or they would reach round its other corners.
fn half_stretch(stations: [Station]) -> Int { min(stations_per_arm, stations.size / 10) }

// From where a line's `first` curve starts to where its `last` ends, following on from both. With
// each control point a third of the gap away, a straight join is traveled at an even speed.
fn smooth_join(first: Curve, last: Curve) -> Curve {
  handle = first.from.distance_to(last.to) / 3.0
  Curve {
    from: first.from,
    from_control: first.from + (first.from - first.from_control).unit() * handle,
    to_control: last.to + (last.to - last.to_control).unit() * handle,
    to: last.to,
  }
}

// The end that turns more is left sharp. It's none unless the ink turns by more than the wobble
// too.
fn sharp_join(first: Curve, last: Curve, wobble: Wobble) -> Curve? {
  (start, end, smooth) = (first.from, last.to, smooth_join(first, last))
  at_start = (start - first.from_control).degrees_to(end - start).abs()
  at_end = (end - last.to_control).degrees_to(start - end).abs()
  turn = outline_turn(first, last, if at_start >= at_end { start } else { end }, wobble)
  if not wobble.is_smaller_than(turn) { return none }
  if max(at_start, at_end) <= wobble.degrees { return smooth }
  if at_start >= at_end {
    Curve { ..smooth, from_control: start.toward(end, 1.0 / 3.0) }
  } else {
    Curve { ..smooth, to_control: end.toward(start, 1.0 / 3.0) }
  }
}

// Reshapes as little of each end as leaves no tight bend, or else whatever leaves the gentlest.
fn gentlest(open: Line, wobble: Wobble) -> Line {
  proved require open.join is none
  claim closes(result, open) and is_smooth(result)

  (steps, arm) = (open.runs.sum(run => run.steps()), arm_length(wobble.size))
  radius = F64(steps) * track.spacing(wobble.size) / (2.0 * pi)
  gentle_enough = min(arm, radius / 2.0)
  most = min(2 * stations_per_arm, steps / 4)
  start_cuts = cuts(open.first_run(), most, is_at_end: false)
  var best = eased(open, 0, 0), best_radius = 0.0
  for end_cut in cuts(open.last_run(), most, is_at_end: true) {
    for start_cut in start_cuts {
      tried = eased(open, start_cut, end_cut)
      tightest = tightest_new_radius(tried, start_cut > 0)

      // A join that needs no reshaping may bend more, since it keeps to where the hand went.
      is_as_drawn = start_cut == 0 and end_cut == 0
      if tightest >= gentle_enough or (is_as_drawn and tightest >= arm / 4.0) { return tried }
      if tightest > best_radius { (best, best_radius) = (tried, tightest) }
    }
  }

  best
}

// A cut is how many steps are reshaped at one end of a run. These are the ones to try, from the
// fewest. They take in any point that the ink has within an arm of that end.
fn cuts(run: Run, most: Int, is_at_end: Bool) -> List<Int> {
  longest = min(most, run.steps() - 1)
  var fewest = 0
  for cut in 1..=min(stations_per_arm, longest) {
    from = if is_at_end { run.steps() - cut } else { cut - 1 }
    step = curves.curve_between(run.knot_at(from), run.knot_at(from + 1))
    if step.tightest_radius() < pointed_radius { fewest = cut }
  }

  var all = List<Int>()
  for cut in fewest..=longest by steps_between_cuts { all.push(cut) }
  all
}

// The join leaves the ink `end_cut` steps before its end, and a tail takes the place of those. The
// first `start_cut` steps bend to meet the join.
fn eased(open: Line, start_cut: Int, end_cut: Int) -> Line {
  proved require open.join is none
  claim closes(result, open) and is_smooth(result)

  var runs = copy open.runs
  last = runs.size - 1
  if end_cut > 0 { runs[last] = runs[last].up_to(runs[last].steps() - end_cut) }
  if start_cut > 0 {
    heading = easiest_heading(runs[last].last_curve(), open.start(), runs[0].knot_at(start_cut))
    runs[0] = runs[0].setting_off(heading, start_cut)
  }

  (first, fork) = (runs[0].first_curve(), runs[last].last_curve())
  join = smooth_join(first, fork)
  if end_cut == 0 { return open.closed(runs, join) }
  open.closed(runs, join, tail: tail_to(open.end(), fork, join, first))
}

// The way through `start` that bends least, between the end of one curve and a knot. The shorter of
// the two sides has more say, since it has less room to bend in.
fn easiest_heading(from: Curve, start: Point, to: Knot) -> Point {
  (before, after) = (start - from.to, to.point - start)
  for_before = unbent_heading(before, from.to - from.to_control)
  for_after = unbent_heading(after, to.velocity)
  (for_before * after.length() + for_after * before.length()).unit()
}

// The way that a curve along `chord` would head at one end, if it were free there. A cubic has no
// bend at an end if twice its velocity there is three times its chord, less its velocity at the
// other end.
fn unbent_heading(chord: Point, other_heading: Point) -> Point {
  chord.unit() * 3.0 - other_heading.unit()
}

// It carries on from `fork`, and finishes heading the way that the outline does beside it.
fn tail_to(end: Point, fork: Curve, join: Curve, first: Curve) -> Curve {
  var beside = List<(Point, Point)>()
  for step in 0..=steps_beside_tail {
    t = F64(step) / F64(steps_beside_tail)

    // The join is written from the start, which is against the way that the outline goes.
    beside.push((join.point_at(t), join.velocity_at(t) * -1.0))
    beside.push((first.point_at(t), first.velocity_at(t)))
  }

  (_, heading) =
    beside.min_by(((place, _)) => place.distance_to(end)) else panic("every step adds a place")
  handle = fork.to.distance_to(end) / 3.0
  Curve {
    from: fork.to,
    from_control: fork.to + (fork.to - fork.to_control).unit() * handle,
    to_control: end - heading.unit() * handle,
    to: end,
  }
}

// Of the curves that closing made. One that's very short has no direction to speak of.
fn tightest_new_radius(shape: Line, has_new_start: Bool) -> F64 {
  var made = [shape.join, shape.tail].filter_map(curve => curve)
  if has_new_start { made.push(shape.first_run().first_curve()) }
  var least = F64.infinity()
  for curve in made {
    chord = curve.from.distance_to(curve.to)
    least = min(least, if chord < shortest_curve { chord } else { curve.tightest_radius() })
  }

  least
}

// Neither its join nor its tail makes a corner that's smaller than the wobble.
pub spec fn adds_no_small_corner(line: Line, stations: [Station], wobble: Wobble) -> Bool {
  join = line.join else return true
  (first, last) = (line.first_run().first_curve(), line.last_run().last_curve())
  joins_with_no_small_corner(join, first, last, stations, wobble) and tail_carries_on(line)
}

// At one end, the join carries on in the ink's own direction. It does at the other too, unless both
// the hand and the ink turn there by more than the wobble.
spec fn joins_with_no_small_corner(
  across: Curve,
  first: Curve,
  last: Curve,
  stations: [Station],
  wobble: Wobble,
) -> Bool {
  third = first.from.distance_to(last.to) / 3.0
  is_smooth_at_start = carries_on(first.from_control, first.from, across.from_control, third)
  is_smooth_at_end = carries_on(last.to_control, last.to, across.to_control, third)
  (is_smooth_at_start or is_smooth_at_end)
    and (is_smooth_at_start and is_smooth_at_end or is_large(hand_turn(stations), wobble))
    and (is_smooth_at_start or is_large(outline_turn(first, last, first.from, wobble), wobble))
    and (is_smooth_at_end or is_large(outline_turn(first, last, last.to, wobble), wobble))
}

spec fn is_smooth(shape: Line) -> Bool {
  (first, last) = (shape.first_run().first_curve(), shape.last_run().last_curve())
  identical(shape.join, some(smooth_join(first, last))) and tail_carries_on(shape)
}

// Any tail begins where the body ends, and carries on in its direction.
spec fn tail_carries_on(shape: Line) -> Bool {
  tail = shape.tail else return true
  last = shape.last_run().last_curve()
  identical(tail.from, last.to)
    and carries_on(last.to_control, last.to, tail.from_control, last.to.distance_to(tail.to) / 3.0)
}

spec fn carries_on(before: Point, tip: Point, after: Point, distance: F64) -> Bool {
  identical(after, tip + (tip - before).unit() * distance)
}

spec fn is_large(turn: Turn, wobble: Wobble) -> Bool {
  turn.degrees() > wobble.degrees and turn.depth() > wobble.size
}

// From an arm before the gap to an arm after it, going by the way that the ink heads at each end.
fn outline_turn(first: Curve, last: Curve, tip: Point, wobble: Wobble) -> Turn {
  arm = arm_length(wobble.size)
  Turn {
    before: last.to + (last.to_control - last.to).unit() * arm,
    tip,
    after: first.from + (first.from_control - first.from).unit() * arm,
  }
}
