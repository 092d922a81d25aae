// Turns a raw stroke into a finished line. The stroke is only read, so this can be done again at
// any time, with other settings.
import json { Json }
import ./closing
import ./corners { Corner, Cues, Wishes }
import ./curves { Curve, Run }
import ./geometry { Point, Turn }
import ./polyline
import ./shrinking
import ./straight
import ./stroke { Stroke }
import ./track { Station }
import ./wheel { Rig, Steadiness }
import ./wobble { Wobble }

// By then the wheel is all but at the hand.
const most_easings = 12

// A shape that's too small for the wheel is fitted in this many steps.
const steps_in_tracing = 48.0

pub data Smoothing { steadiness: Steadiness = 50, cues: Cues = :pauses_and_turns }

// A file or a browser may still have a steadiness that's no longer offered.
type SavedSteadiness = Int where 0 <= it <= 100
pub data SavedSmoothing { steadiness: SavedSteadiness = 50, cues: Cues = :pauses_and_turns }
pub SavedSmoothing is Json

pub Smoothing is StandIn {
  fn stand_in(self) -> SavedSmoothing { SavedSmoothing { steadiness: @steadiness, cues: @cues } }

  fn from_stand_in(take saved: SavedSmoothing) -> Smoothing? {
    Smoothing { steadiness: max(saved.steadiness, wheel.least_steadiness), cues: saved.cues }
  }
}

// Its body is smooth `runs`, which meet at its `corners`. A shape also has a `join`, which is
// written from the body's start to its end, and so closes the gap. If a shape's body stops short of
// where the hand finished, a `tail` goes on from there.
pub type Line {
  pub readonly runs: List<Run>,
  pub readonly corners: List<Corner>,
  pub readonly join: Curve? = none,
  pub readonly tail: Curve? = none,
}
  // A line has no gaps, and one smooth run gives way to another only at a corner.
  claim @runs.size == @corners.size + 1
  claim every i in 0..@corners.size {
    identical(@runs[i].end(), @corners[i].point)
      and identical(@runs[i + 1].start(), @corners[i].point)
  }
  // A join leaves no gap at either end.
  claim if @join is some(join) {
    identical(join.from, @runs[0].start()) and identical(join.to, @runs[@runs.size - 1].end())
  }
  // Only a shape has a tail, which leaves no gap either.
  claim if @tail is some(tail) { @join is some(join) and identical(tail.from, join.to) }

pub fn Line.new(take runs: List<Run>, take corners: List<Corner>) -> Line {
  proved require meet_at(runs, corners)

  Line { runs, corners }
}

// The same corners, between `runs` that may have been reshaped to meet the join.
pub fn Line.closed(self, take runs: List<Run>, join: Curve, tail: Curve? = none) -> Line {
  proved require meet_at(runs, @corners)
  proved require identical(join.from, runs[0].start())
    and identical(join.to, runs[runs.size - 1].end())
  proved require if tail is some(onward) { identical(onward.from, join.to) }

  Line { runs, corners: @corners, join, tail }
}

spec fn meet_at(runs: [Run], corners: [Corner]) -> Bool {
  runs.size == corners.size + 1 and every i in 0..corners.size {
    identical(runs[i].end(), corners[i].point) and identical(runs[i + 1].start(), corners[i].point)
  }
}

pub fn Line.start(self) -> Point { @runs[0].start() }
pub fn Line.end(self) -> Point { @tail?.to else @runs[@runs.size - 1].end() }

// The curves at the two ends of the body.
pub fn Line.first_curve(self) -> Curve { @runs[0].first_curve() }
pub fn Line.last_curve(self) -> Curve { @runs[@runs.size - 1].last_curve() }

pub fn Line.has_corner_at(self, station: Int) -> Bool {
  @corners.any(corner => corner.station == station)
}

// These are the ways to take a line's curves. For an open line they're all the same.
//
//                 body  join  tail
//   body           x
//   end_to_end     x           x
//   outline        x     x
//   all_curves     x     x     x

pub fn Line.body(self) -> List<Curve> {
  claim identical(result, @runs.flat_map(run => run.curves()))
  claim result.size >= 1 and identical(result[result.size - 1].to, @runs[@runs.size - 1].end())

  var curves = List<Curve>()
  for run in @runs { curves.append(run.curves()) }
  curves
}

// From where the hand began to where it finished.
pub fn Line.end_to_end(self) -> List<Curve> {
  claim identical(
    result,
    @runs.flat_map(run => run.curves()) + if @tail is some(tail) { [tail] } else { [] },
  )
  claim result.size >= 1 and identical(result[result.size - 1].to, @end())

  with_any(@body(), @tail)
}

// Once round a shape.
pub fn Line.outline(self) -> List<Curve> { with_any(@body(), @join) }

pub fn Line.all_curves(self) -> List<Curve> { with_any(@end_to_end(), @join) }

fn with_any(take curves: List<Curve>, another: Curve?) -> List<Curve> {
  if another is some(curve) { curves.push(curve) }
  curves
}

pub fn steady(stroke: Stroke, smoothing: Smoothing, wishes: Wishes = Map()) -> Line {
  // A finished line starts and ends exactly where the hand did.
  spec first = stroke.samples[0]
  spec last = stroke.samples[stroke.samples.size - 1]
  claim result.start().x == first.x and result.start().y == first.y
  claim result.end().x == last.x and result.end().y == last.y

  // A turn smaller than the stroke's wobble never becomes a corner, whatever the settings or
  // wishes.
  claim every corner in result.corners {
    corner.turn.degrees() > stroke.wobble.degrees and corner.turn.depth() > stroke.wobble.size
  }

  // That turn is one that this stroke made, and it's still larger by way of the corner's own point.
  claim if track.stations(stroke) returns aimed {
    every corner in result.corners { corner.is_on(aimed) }
  }

  claim every corner in result.corners {
    corner.turn.through(corner.point).degrees() > stroke.wobble.degrees
      and corner.turn.through(corner.point).depth() > stroke.wobble.size
  }

  // The ink itself turns by more than the wobble's angle there.
  claim every i in 0..result.corners.size { result.inked_turn(i).degrees() > stroke.wobble.degrees }

  // A corner that was rounded off stays so. Long sides count only where one was asked for, or at a
  // pause if pauses make corners.
  claim every corner in result.corners { wishes.get(corner.station) != some(:curve) }
  claim every corner in result.corners {
    corner.cue != :long_sides
      or wishes.get(corner.station) == some(:corner)
      or (smoothing.cues.has_pauses and corner.is_pause)
  }

  // It's closed just if the hand came back to within two wobbles, from over four away. Distances
  // are taken to a billionth of a unit.
  spec began = Point { x: first.x, y: first.y }
  claim (result.join is not none)
    == (began.distance_to(Point { x: last.x, y: last.y }) <= 2.0 * stroke.wobble.size + 1e-9
      and any sample in stroke.samples {
        began.distance_to(Point { x: sample.x, y: sample.y }) > 4.0 * stroke.wobble.size + 1e-9
      })

  // Closing it makes no corner of a turn that's smaller than the wobble either.
  claim if track.stations(stroke) returns aimed {
    closing.adds_no_small_corner(result, aimed, stroke.wobble)
  }

  stations = track.stations(stroke)
  seen = corners.find(stations, stroke.wobble, smoothing.cues)
  wanted = corners.as_wished(seen, stations, stroke.wobble, wishes)
  var easings = 0
  loop {
    rig = Rig(stroke.wobble, smoothing.steadiness, easings: easings)
    finished = by_way_of_sharp(wanted, wishes, stroke, stations, rig)
    if finished.join is none or not shrinking.has_shrunk(stroke, finished.outline()) {
      return finished
    }

    if easings == most_easings {
      return if finished.corners.is_empty() { traced(stroke, stations) } else { finished }
    }

    easings += 1
  }
}

// Fitting can flatten a corner. Such a one is dropped, which reshapes the ink at its neighbors.
fn by_way_of_sharp(
  wanted: [Corner],
  wishes: Wishes,
  stroke: Stroke,
  stations: [Station],
  rig: Rig,
) -> Line {
  claim are_among(result.corners, wanted)
  claim every i in 0..result.corners.size { result.inked_turn(i).degrees() > stroke.wobble.degrees }
  claim identical(result.start(), stroke.start()) and identical(result.end(), stroke.end())
  claim (result.join is not none) == closing.is_shape(stroke)
  claim closing.adds_no_small_corner(result, stations, stroke.wobble)

  var possible: List<Corner> = wanted, found: List<Corner> = wanted
  loop {
    invariant are_among(possible, wanted) and are_among(found, wanted)

    finished = by_way_of(found, stroke, stations, rig)

    // With no stations to pull it, the wheel rolls straight from one end to the other.
    may_be_straight = found.is_empty() and finished.join is none
    if may_be_straight and straight.has_false_point(stroke, finished.body()) {
      return by_way_of([], stroke, [], rig)
    }

    sharp = finished.corners_sharper_than(stroke.wobble.degrees)
    if sharp.size == found.size { return finished }

    // A rest that makes no corner after all has to leave the others as they'd be without it.
    still = possible.filter(corner => not corner.is_only_by_rest(wishes) or sharp.has(corner))
    found = if still.size < possible.size { still } else { sharp }
    possible = still
  }
}

spec fn are_among(some_corners: [Corner], all: [Corner]) -> Bool {
  every corner in some_corners {
    any known in all { identical(corner, known) }
  }
}

// How the ink turns at a corner, between the control points to either side, as a path has them.
pub fn Line.inked_turn(self, index: Int) -> Turn {
  require 0 <= index < @corners.size
  claim identical(result.tip, @corners[index].point.rounded())

  (arriving, leaving) = (@runs[index].last_curve(), @runs[index + 1].first_curve())
  Turn {
    before: arriving.to_control.rounded(),
    tip: arriving.to.rounded(),
    after: leaving.from_control.rounded(),
  }
}

fn Line.corners_sharper_than(self, degrees: F64) -> List<Corner> {
  claim (result.size == @corners.size)
    == every i in 0..@corners.size { @inked_turn(i).degrees() > degrees }
  claim are_among(result, @corners)

  var sharp = List<Corner>()
  for done, corner in @corners {
    if @inked_turn(done).degrees() > degrees { sharp.push(corner) }
  }

  sharp
}

fn by_way_of(found: [Corner], stroke: Stroke, stations: [Station], rig: Rig) -> Line {
  claim identical(result.corners, found)
  claim identical(result.start(), stroke.start()) and identical(result.end(), stroke.end())
  claim (result.join is not none) == closing.is_shape(stroke)
  claim closing.adds_no_small_corner(result, stations, stroke.wobble)

  var runs = List<Run>(), from = stroke.start(), passed = 0
  for done, corner in found {
    invariant runs.size == done
    invariant identical(from, if done == 0 { stroke.start() } else { found[done - 1].point })
    invariant if done > 0 { identical(runs[0].start(), stroke.start()) }

    // Each run so far ends at its corner, and starts at the one before.
    invariant every i in 0..done { identical(runs[i].end(), found[i].point) }
    invariant every i in 1..done { identical(runs[i].start(), found[i - 1].point) }

    between = stations[passed..max(passed, corner.station - corner.clearance())]
    runs.push(run_along(from, between, corner.point, stroke.wobble, rig))
    from = corner.point
    passed = corner.station + 1 + corner.clearance()
  }

  runs.push(run_along(from, stations[passed..], stroke.end(), stroke.wobble, rig))
  open = Line(runs, found)
  if closing.is_shape(stroke) { closing.close(open, stations, stroke.wobble) } else { open }
}

// A shape that's only a few stations round has to follow the raw points themselves.
fn traced(stroke: Stroke, stations: [Station]) -> Line {
  claim result.corners.is_empty() and result.join is not none
  claim identical(result.start(), stroke.start()) and identical(result.end(), stroke.end())
  claim closing.adds_no_small_corner(result, stations, stroke.wobble)

  step = polyline.length(stroke.points()) / steps_in_tracing
  run = curves.fit(polyline.respaced(stroke.points(), step), step / 2.0)
  closing.close(Line([run], []), stations, stroke.wobble)
}

fn run_along(from: Point, stations: [Station], to: Point, wobble: Wobble, rig: Rig) -> Run {
  claim identical(result.start(), from) and identical(result.end(), to)

  rut = wheel.roll(from, stations, to, wobble, rig)
  curves.fit(polyline.respaced(rut, track.spacing(wobble.size)), rig.leeway)
}
