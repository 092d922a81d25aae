// Make-believe hands, and the strokes that they leave.
import math { pi }
import ../rules/geometry { Point }
import ../rules/mark { Mark, Pen }
import ../rules/stroke { Sample, Stroke }
import ../rules/wobble { Wobble }

// The same points, 16 ms apart.
pub fn timed(points: [Point]) -> List<Sample> {
  List.filled_by(points.size, i => Sample(points[i], 16.0 * F64(i)))
}

// A sine wave that's `width` from tip to tip, `rate` times a second. With a `roundness` of 0 it
// goes to and fro along `direction`, and with 1 it goes in circles.
pub data Tremor {
  width: F64 = 24.0,
  rate: F64 = 5.0,
  direction: Point = Point(0.8, -0.6),
  roundness: F64 = 0.0,
  phase: F64 = 0.0,
}

pub fn Tremor.at(self, ms: F64) -> Point {
  beat = 2.0 * pi * @rate * ms / 1000.0 + @phase
  across = Point(-@direction.y, @direction.x) * @roundness
  (@direction * beat.sin() + across * beat.cos()) * (@width / 2.0)
}

// The aims are 16 ms apart.
pub fn Tremor.added_to(self, aims: [Point]) -> List<Point> {
  List.filled_by(aims.size, i => aims[i] + @at(16.0 * F64(i)))
}

// Each side is 50 equal steps, 16 ms apart, and the hand rests for `rest_ms` at each turn.
pub fn stepped(turns: [Point], rest_ms: F64, usual: Wobble, tremor: Tremor) -> Mark {
  var drawn = Stroke(Sample(turns[0] + tremor.at(0.0), 0.0), usual)
  for step in 0..50 * (turns.size - 1) {
    side = step / 50
    aim = turns[side].toward(turns[side + 1], F64(step % 50 + 1) / 50.0)
    ms = 16.0 * F64(step + 1) + rest_ms * F64(side)
    drawn.record(Sample(aim + tremor.at(ms), ms))
  }

  Mark { stroke: Frozen.of(drawn), pen: Pen {} }
}

// It's Brook and Fine, by a hand that's still, but was measured with a wobble of `size` and 20°.
pub fn ruled(turns: [(F64, F64)], size: F64 = 10.0) -> Mark {
  usual = Wobble { size, degrees: 20.0 }
  drawn = stepped(turns.map(((x, y)) => Point(x, y)), 480.0, usual, Tremor { width: 0.0 })
  Mark { ..drawn, pen: Pen { ink: :brook, nib: :fine } }
}

// It has the same pen, and its points are `ms_apart`.
pub fn traced(points: [Point], size: F64, ms_apart: F64 = 16.0) -> Mark {
  var drawn = Stroke(Sample(points[0], 0.0), Wobble { size, degrees: 20.0 })
  for i in 1..points.size { drawn.record(Sample(points[i], ms_apart * F64(i))) }
  Mark { stroke: Frozen.of(drawn), pen: Pen { ink: :brook, nib: :fine } }
}

// The step of this length that's so many degrees clockwise from three o'clock.
pub fn polar(length: F64, degrees: F64) -> Point {
  Point(degrees.to_radians().cos(), degrees.to_radians().sin()) * length
}
