// A make-believe hand with a tremor. It draws the page's examples, and most of the tests' strokes.
import math { pi }
import ./geometry { Point }
import ./polyline
import ./stroke { Sample, Stroke }
import ./wobble { Wobble }

const ms_between_samples = 16.0

// What the hand means to draw. Each side starts at the corner where the one before it ended.
pub data Figure { sides: List<List<Point>> }

pub fn straight_sides(corners: [Point]) -> Figure {
  Figure { sides: List.filled_by(corners.size - 1, i => [corners[i], corners[i + 1]]) }
}

// Part of a circle. The angles are in degrees, clockwise from three o'clock.
pub fn arc(center: Point, radius: F64, from: F64, to: F64) -> List<Point> {
  List.filled_by(61, i => {
    angle = (from + (to - from) * F64(i) / 60.0).to_radians()
    center + Point(angle.cos(), angle.sin()) * radius
  })
}

// `sway` is the most that it shakes from side to side, `rate` is in shakes a second, and `speed` is
// in units a second. A hand that `slows` does so at both ends of each side, as most people do.
pub data Hand {
  sway: F64 = 14.0,
  rate: F64 = 6.0,
  phase: F64 = 0.0,
  speed: F64 = 180.0,
  pause_ms: F64 = 350.0,
  slows: Bool = true,
}

// About what the plank would find.
pub fn Hand.wobble(self) -> Wobble { Wobble { size: max(@sway * 0.8, 2.0), degrees: 20.0 } }

pub fn Hand.draw(self, figure: Figure) -> Stroke {
  var aims = List<Point>()
  for i, side in figure.sides {
    if i > 0 { aims.grow_by(samples_in(@pause_ms), side[0]) }
    aims.append(@aims_along(side))
  }

  var drawn = Stroke(@sample(aims[0], 0), @wobble())
  for i in 1..aims.size { drawn.record(@sample(aims[i], i)) }
  drawn
}

fn samples_in(ms: F64) -> Size {
  (ms / ms_between_samples).round().to_int_clamped(0, 1_000_000)
}

fn Hand.aims_along(self, side: [Point]) -> List<Point> {
  fine = polyline.respaced(side, 0.25)
  steps = max(samples_in(1000.0 * polyline.length(side) / @speed), 1)
  List.filled_by(steps + 1, step => {
    time = F64(step) / F64(steps)
    share = if @slows { time - 0.7 * (2.0 * pi * time).sin() / (2.0 * pi) } else { time }
    fine[(share * F64(fine.size - 1)).round().to_int_clamped(0, fine.size - 1)]
  })
}

// Each way, the tremor is two waves whose rates don't fit together, so that it never repeats.
fn Hand.sample(self, aim: Point, index: Int) -> Sample {
  ms = F64(index) * ms_between_samples
  beat = 2.0 * pi * @rate * ms / 1000.0 + @phase
  shake = Point(
    0.7 * beat.sin() + 0.3 * (1.37 * beat + 1.0).sin(),
    0.7 * (0.91 * beat + 2.0).sin() + 0.3 * (1.53 * beat).sin(),
  )
  Sample(aim + shake * (@sway / 2.0), ms)
}
