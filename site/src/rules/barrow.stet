// The wheelbarrow while a line is still being drawn. It can't know what's coming, so its ink is a
// first draft, which `steadying.steady` replaces when the hand lifts.
import ./geometry { Point }
import ./polyline
import ./stroke { Sample, Stroke }
import ./wheel { Rig, Steadiness, pulled }
import ./wobble { Wobble }

const rest_ms = 280.0

// In this time, a barrow that's being set down rolls about two thirds of the way up to the hand.
const settling_ms = 70.0

pub type Barrow {
  pub readonly stroke: Stroke,
  pub readonly handle: F64,
  pub readonly wheel: Point,
  pub readonly ink: List<Point>,
  pub readonly heading: Point = Point(1.0, 0.0),
  pub readonly is_set_down: Bool = false,
  latest_frame_ms: F64 = 0.0,
}

pub fn Barrow.new(hand: Point, wobble: Wobble, steadiness: Steadiness) -> Barrow {
  first = Sample(hand, 0.0)
  Barrow {
    stroke: Stroke(first, wobble),
    handle: Rig(wobble, steadiness).handle,
    wheel: first.point(),
    ink: [first.point()],
  }
}

pub fn Barrow.follow(edit self, sample: Sample) {
  claim identical(@stroke.samples, old @stroke.samples + [sample])

  @stroke.record(sample)
  next = pulled(@wheel, sample.point(), @handle)
  if next != @wheel {
    @heading = (next - @wheel).unit()
    @roll_to(next)
  }
}

// Time has to pass by itself, since a mouse that's resting sends no points.
pub fn Barrow.wait_until(edit self, ms: F64) {
  claim identical(@stroke, old @stroke)

  elapsed = max(ms - @latest_frame_ms, 0.0)
  @latest_frame_ms = ms
  resting_place = @resting_place(ms)
  @is_set_down = resting_place is not none
  if resting_place is some(place) and @wheel.distance_to(place) > @stroke.wobble.size / 4.0 {
    @roll_to(@wheel.toward(place, 1.0 - (-elapsed / settling_ms).exp()))
  }
}

fn Barrow.roll_to(edit self, place: Point) {
  @wheel = place
  @ink.push(place)
}

// A hand is at rest if it has lately done no more than wobble round one place.
fn Barrow.resting_place(self, now_ms: F64) -> Point? {
  since = try @stroke.samples.find_last_where(sample => F64(sample.ms) <= now_ms - rest_ms)
  lately = @stroke.samples[since..].map(sample => sample.point())
  center = polyline.center(lately)
  is_resting = lately.all(point => point.distance_to(center) <= @stroke.wobble.size)
  if is_resting { center } else { none }
}
