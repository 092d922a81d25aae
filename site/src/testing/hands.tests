// Make-believe hands. Each gives a list of samples, from which `stroke_of` makes a stroke, or
// `mark_of` a line of a drawing.
import math { pi }
import ../rules/geometry { Point }
import ../rules/mark { Mark, Pen }
import ../rules/stroke { Sample, Stroke }
import ../rules/wobble { Wobble }

// The hand was measured with a wobble of `size` and `degrees`, however it shook this time.
pub fn stroke_of(samples: [Sample], size: F64, degrees: F64 = 20.0) -> Stroke {
  var drawn = Stroke(samples[0], Wobble { size, degrees })
  for sample in samples[1..] { drawn.record(sample) }
  drawn
}

pub fn mark_of(samples: [Sample], size: F64, degrees: F64 = 20.0, pen: Pen = Pen {}) -> Mark {
  Mark { stroke: Frozen.of(stroke_of(samples, size, degrees: degrees)), pen }
}

// The same points, at an even rate.
pub fn timed(points: [Point], ms_apart: F64 = 16.0) -> List<Sample> {
  List.filled_by(points.size, i => Sample(points[i], ms_apart * F64(i)))
}

// Each is an x, a y and a time.
pub fn samples_at(moments: [(Int, Int, Int)]) -> List<Sample> {
  moments.map(((x, y, ms)) => Sample(Point(F64(x), F64(y)), F64(ms)))
}

// A sine wave that's `width` from tip to tip, `rate` times a second. With a `roundness` of 0 it
// goes to and fro along `direction`, and with 1 it goes in circles.
pub data Tremor {
  width: F64 = 24.0,
  rate: F64 = 5.0,
  direction: Point = Point(0.8, -0.6),
  roundness: F64 = 0.0,
  phase: F64 = 0.0,
}

pub fn Tremor.at(self, ms: F64) -> Point {
  beat = 2.0 * pi * @rate * ms / 1000.0 + @phase
  across = Point(-@direction.y, @direction.x) * @roundness
  (@direction * beat.sin() + across * beat.cos()) * (@width / 2.0)
}

// The aims are 16 ms apart.
pub fn Tremor.added_to(self, aims: [Point]) -> List<Point> {
  List.filled_by(aims.size, i => aims[i] + @at(16.0 * F64(i)))
}

pub const no_tremor = Tremor { width: 0.0 }

// From each turn to the next, in so many equal steps.
pub fn steps_through(turns: [Point], steps: Int) -> List<Point> {
  var points: List<Point> = [turns[0]]
  for side in 1..turns.size {
    for step in 1..=steps {
      points.push(turns[side - 1].toward(turns[side], F64(step) / F64(steps)))
    }
  }

  points
}

// Each side is 50 equal steps, 16 ms apart, and the hand rests for `rest_ms` at each turn.
pub fn walked(turns: [Point], rest_ms: F64 = 0.0, tremor: Tremor = no_tremor) -> List<Sample> {
  aims = steps_through(turns, 50)
  List.filled_by(aims.size, i => {
    rests_so_far = max(i - 1, 0) / 50
    ms = 16.0 * F64(i) + rest_ms * F64(rests_so_far)
    Sample(aims[i] + tremor.at(ms), ms)
  })
}

// The step of this length that's so many degrees clockwise from three o'clock.
pub fn polar(length: F64, degrees: F64) -> Point {
  Point(degrees.to_radians().cos(), degrees.to_radians().sin()) * length
}
