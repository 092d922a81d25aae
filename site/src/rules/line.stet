// A finished line. steadying.stet makes one from a stroke.
import ./corners { Corner }
import ./curves { Curve, Run }
import ./geometry { Point, Turn }

// Its body is smooth `runs`, which meet at its `corners`. A shape also has a `join`, which is
// written from the body's start to its end, and so closes the gap. If a shape's body stops short of
// where the hand finished, a `tail` goes on from there.
pub type Line {
  pub readonly runs: List<Run>,
  pub readonly corners: List<Corner>,
  pub readonly join: Curve? = none,
  pub readonly tail: Curve? = none,
}
  // A line has no gaps, and one smooth run gives way to another only at a corner.
  claim @runs.size == @corners.size + 1
  claim every i in 0..@corners.size {
    identical(@runs[i].end(), @corners[i].point)
      and identical(@runs[i + 1].start(), @corners[i].point)
  }
  // A join leaves no gap at either end.
  claim if @join is some(join) {
    identical(join.from, @runs[0].start()) and identical(join.to, @runs[@runs.size - 1].end())
  }
  // Only a shape has a tail, which leaves no gap either.
  claim if @tail is some(tail) { @join is some(join) and identical(tail.from, join.to) }

pub fn Line.new(take runs: List<Run>, take corners: List<Corner>) -> Line {
  proved require meet_at(runs, corners)

  Line { runs, corners }
}

// The same corners, between `runs` that may have been reshaped to meet the join.
pub fn Line.closed(self, take runs: List<Run>, join: Curve, tail: Curve? = none) -> Line {
  proved require meet_at(runs, @corners)
  proved require identical(join.from, runs[0].start())
    and identical(join.to, runs[runs.size - 1].end())
  proved require if tail is some(onward) { identical(onward.from, join.to) }

  Line { runs, corners: @corners, join, tail }
}

spec fn meet_at(runs: [Run], corners: [Corner]) -> Bool {
  runs.size == corners.size + 1 and every i in 0..corners.size {
    identical(runs[i].end(), corners[i].point) and identical(runs[i + 1].start(), corners[i].point)
  }
}

pub fn Line.first_run(self) -> read Run { @runs[0] }
pub fn Line.last_run(self) -> read Run { @runs[@runs.size - 1] }
pub fn Line.start(self) -> Point { @first_run().start() }
pub fn Line.end(self) -> Point { @tail?.to else @last_run().end() }

pub fn Line.has_corner_at(self, station: Int) -> Bool {
  @corners.any(corner => corner.station == station)
}

// These are the ways to take a line's curves. For an open line they're all the same.
//
//                 body  join  tail
//   body           x
//   end_to_end     x           x
//   outline        x     x
//   all_curves     x     x     x

pub fn Line.body(self) -> List<Curve> {
  claim identical(result, @runs.flat_map(run => run.curves()))
  claim result.size >= 1 and identical(result[result.size - 1].to, @last_run().end())

  var curves = List<Curve>()
  for run in @runs { curves.append(run.curves()) }
  curves
}

// From where the hand began to where it finished.
pub fn Line.end_to_end(self) -> List<Curve> {
  claim identical(
    result,
    @runs.flat_map(run => run.curves()) + if @tail is some(tail) { [tail] } else { [] },
  )
  claim result.size >= 1 and identical(result[result.size - 1].to, @end())

  with_any(@body(), @tail)
}

// Once round a shape.
pub fn Line.outline(self) -> List<Curve> { with_any(@body(), @join) }

pub fn Line.all_curves(self) -> List<Curve> { with_any(@end_to_end(), @join) }

fn with_any(take curves: List<Curve>, another: Curve?) -> List<Curve> {
  if another is some(curve) { curves.push(curve) }
  curves
}

// How the ink turns at a corner, between the control points to either side, as a path has them.
pub fn Line.inked_turn(self, index: Int) -> Turn {
  require 0 <= index < @corners.size
  claim identical(result.tip, @corners[index].point.rounded())

  (arriving, leaving) = (@runs[index].last_curve(), @runs[index + 1].first_curve())
  Turn {
    before: arriving.to_control.rounded(),
    tip: arriving.to.rounded(),
    after: leaving.from_control.rounded(),
  }
}

// The corners at which the ink turns by no more than this.
pub fn Line.gentle_corners(self, degrees: F64) -> List<Corner> {
  claim result.is_empty() == every i in 0..@corners.size { @inked_turn(i).degrees() > degrees }

  var gentle = List<Corner>()
  for i, corner in @corners {
    if not (@inked_turn(i).degrees() > degrees) { gentle.push(corner) }
  }

  gentle
}
