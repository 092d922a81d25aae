// Closes a shape that nearly meets itself. Its ends may not move, so a short curve joins them.
import ./curves { Curve }
import ./geometry { Point, Turn }
import ./stroke { Stroke }
import ./wobble { Wobble, arm_length }

// These are in wobbles, from where the hand began.
const widest_gap = 2.0
const least_reach = 4.0

// Floats can't hold hundredths exactly, and that mustn't decide a distance that's just on a limit.
const hair = 1e-9

pub fn is_shape(stroke: Stroke) -> Bool {
  (start, size) = (stroke.start(), stroke.wobble.size)
  start.distance_to(stroke.end()) <= widest_gap * size + hair
    and stroke.samples.any(sample => start.distance_to(sample.point()) > least_reach * size + hair)
}

// The curve across the gap, from where a line's `first` curve starts to where its `last` ends.
pub fn join(first: Curve, last: Curve, wobble: Wobble) -> Curve {
  claim identical(result.from, first.from) and identical(result.to, last.to)
  claim adds_no_small_corner(result, first, last, wobble)

  (start, end) = (first.from, last.to)
  handle = start.distance_to(end) / 3.0
  (behind, beyond) = ((start - first.from_control).unit(), (end - last.to_control).unit())
  smooth = Curve {
    from: start,
    from_control: start + behind * handle,
    to_control: end + beyond * handle,
    to: end,
  }

  // That would bulge at a box's first corner. So the end that turns more is left sharp, if the
  // outline turns there by more than the wobble.
  at_start = behind.degrees_to(end - start).abs()
  at_end = beyond.degrees_to(start - end).abs()
  turn = outline_turn(first, last, if at_start >= at_end { start } else { end }, wobble)
  if not (max(at_start, at_end) > wobble.degrees and wobble.is_smaller_than(turn)) { return smooth }
  if at_start >= at_end {
    Curve { ..smooth, from_control: start.toward(end, 1.0 / 3.0) }
  } else {
    Curve { ..smooth, to_control: end.toward(start, 1.0 / 3.0) }
  }
}

// At one end, the join carries on in the ink's own direction. It does at the other too, unless the
// outline turns there by more than the wobble.
pub spec fn adds_no_small_corner(across: Curve, first: Curve, last: Curve, wobble: Wobble) -> Bool {
  third = first.from.distance_to(last.to) / 3.0
  is_smooth_at_start = carries_on(first.from_control, first.from, across.from_control, third)
  is_smooth_at_end = carries_on(last.to_control, last.to, across.to_control, third)
  (is_smooth_at_start or is_smooth_at_end)
    and (is_smooth_at_start or is_large(outline_turn(first, last, first.from, wobble), wobble))
    and (is_smooth_at_end or is_large(outline_turn(first, last, last.to, wobble), wobble))
}

spec fn carries_on(before: Point, tip: Point, after: Point, distance: F64) -> Bool {
  identical(after, tip + (tip - before).unit() * distance)
}

spec fn is_large(turn: Turn, wobble: Wobble) -> Bool {
  turn.degrees() > wobble.degrees and turn.depth() > wobble.size
}

// From an arm before the gap to an arm after it, going by the way that the ink heads at each end.
fn outline_turn(first: Curve, last: Curve, tip: Point, wobble: Wobble) -> Turn {
  arm = arm_length(wobble.size)
  Turn {
    before: last.to + (last.to_control - last.to).unit() * arm,
    tip,
    after: first.from + (first.from_control - first.from).unit() * arm,
  }
}
