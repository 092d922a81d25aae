import json { Json }
import ./geometry { Point }
import ./wobble { Wobble }

// This is far beyond the sheet's edge, where a pointer on any screen can't go.
const farthest = 20_000.0

pub type Coordinate = F64 where -farthest <= it <= farthest
pub type Milliseconds = u32

// Where the hand was, and how long after the stroke began.
pub data Sample { x: Coordinate, y: Coordinate, ms: Milliseconds }
pub Sample is Json

// A place is noted to a hundredth of a unit, which is finer than a pointer reports it. That's how
// paths are written too, so a sample is drawn and saved exactly.
pub fn Sample.new(point: Point, ms: F64) -> Sample {
  Sample {
    x: point.x.round_to(2).clamp(-farthest, farthest),
    y: point.y.round_to(2).clamp(-farthest, farthest),
    ms: u32(ms.round().to_int_clamped(0, u32.max_value())),
  }
}

pub fn Sample.point(self) -> Point { Point(@x, @y) }

// The raw points of one line, and the wobble of the hand that drew it. Other files can't write
// these fields, so all that can ever happen to a stroke is that `record` adds a point to its end.
pub type Stroke { pub readonly samples: List<Sample>, pub readonly wobble: Wobble }
  claim @samples.size >= 1
  claim every method {
    (old @samples).size <= @samples.size
      and identical(@samples[..(old @samples).size], old @samples)
      and identical(@wobble, old @wobble)
  }

pub Stroke is Json

pub fn Stroke.new(first: Sample, wobble: Wobble) -> Stroke {
  claim identical(result.samples, [first]) and identical(result.wobble, wobble)

  Stroke { samples: [first], wobble }
}

pub fn Stroke.record(edit self, sample: Sample) {
  claim identical(@samples, old @samples + [sample])
  claim identical(@wobble, old @wobble)

  @samples.push(sample)
}

pub fn Stroke.start(self) -> Point { @samples[0].point() }
pub fn Stroke.end(self) -> Point { @samples[@samples.size - 1].point() }

pub fn Stroke.points(self) -> List<Point> {
  claim result.size == @samples.size
  claim every i, sample in @samples { result[i].x == sample.x and result[i].y == sample.y }

  @samples.map(sample => sample.point())
}
