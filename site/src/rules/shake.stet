// Measures a shake by its swings to and fro, whichever way they point.
import ./curves { Curve }
import ./geometry { Point }
import ./stroke { Sample }
import ./track { Station, bell }

// Along the way that a hand is going, a shake looks just like speeding up and slowing down. It's
// taken for a shake if this many swings in a row are each quicker than this. A rest or going back
// makes one or two, and a slip that overshoots makes up to five.
const fewest_swings = 7
const slowest_swing_ms = 200.0

// Coming back by less than this doesn't end a swing, since whole pixels can account for it.
const least_swing_pixels = 3.0

// The aim is averaged over this long each way. With less, it would follow a slow shake, and with
// more, it would lag behind a change of pace.
const window_ms = 200
const tick_ms = 4

const degrees_between_directions = 15

// These are multiples of the usual time between points, and of the steps to either side.
const shortest_silence = 1.75
const longest_step = 1.25

// A slip goes out and comes back, so this many of the widest swings have no say.
const swings_in_a_slip = 2

// The usual swing from tip to tip, in the direction where that's widest. It's 0 with no shake. Only
// the swings at places that `is_measured` accepts have a say.
pub fn width(samples: [Sample], is_measured: fn(Point) -> Bool, pixel: F64 = 1.0) -> F64 {
  stations = moments(samples)
  var widest = 0.0
  for degrees in 0..180 by degrees_between_directions {
    angle = F64(degrees).to_radians()
    tips = tips_along(Point(angle.cos(), angle.sin()), stations, least_swing_pixels * pixel)
    swings = shaken_swings(tips)
    widths = swings.filter(swing => is_measured(swing.place)).map(swing => swing.width).sorted()
    counted = widths.size - swings_in_a_slip
    if counted > 0 { widest = max(widest, widths[counted / 2]) }
  }

  widest
}

// Where the hand was at each tick, and where it was aiming. Unlike a track's, this aim goes by time
// alone, since the wobble isn't known yet.
fn moments(samples: [Sample]) -> List<Station> {
  ticks = evenly_timed(with_unsent_points(samples))
  List.filled_by(ticks.size, i => Station { ..ticks[i], aim: aim_at(ticks, i) })
}

// A mouse sends nothing unless it has moved, so it can skip the very tip of a swing. This puts back
// the last point of each such silence.
fn with_unsent_points(samples: [Sample]) -> List<Sample> {
  gaps = List.filled_by(max(samples.size - 1, 0), i => F64(samples[i + 1].ms) - F64(samples[i].ms))
  middle_ms = gaps.sorted().get(gaps.size / 2) else return samples

  // If both tips are skipped, most gaps can be two beats long.
  halves = gaps.count(gap_ms => gap_ms.is_near(middle_ms / 2.0, 1.0))
  usual_ms = if 4 * halves > gaps.size { middle_ms / 2.0 } else { middle_ms }
  var all: List<Sample> = [samples[0]]
  for i, gap_ms in gaps {
    (from, to) = (samples[i], samples[i + 1])

    // If the points were only lost on the way, the hand has gone farther than it does in one step.
    one_step = usual_ms * max(speed_after(samples, i - 1), speed_after(samples, i + 1))
    was_still = from.point().distance_to(to.point()) < longest_step * one_step
    if gap_ms > shortest_silence * usual_ms and was_still {
      all.push(Sample(from.point(), F64(to.ms) - usual_ms))
    }

    all.push(to)
  }

  all
}

// How fast the hand went from a point to the next. It's 0 beyond either end.
fn speed_after(samples: [Sample], index: Int) -> F64 {
  if not (0 <= index < samples.size - 1) { return 0.0 }
  (from, to) = (samples[index], samples[index + 1])
  from.point().distance_to(to.point()) / max(F64(to.ms) - F64(from.ms), 1.0)
}

// A pointer sends its points unevenly, which would pull a moving hand's average to and fro. A long
// silence is cut short, so that it takes no more ticks than an average can see.
fn evenly_timed(samples: [Sample]) -> List<Station> {
  var ticks = List<Station>(), due_ms = 0
  for i in 1..samples.size {
    curve = curve_to(samples, i)
    silence_ms = Int(samples[i].ms) - samples[i - 1].ms
    gap_ms = min(silence_ms, window_ms)
    while due_ms < gap_ms {
      share = F64(due_ms) / F64(gap_ms)
      hand = curve.point_at(share)
      ticks.push(Station { aim: hand, hand, ms: F64(samples[i - 1].ms) + F64(silence_ms) * share })
      due_ms += tick_ms
    }

    due_ms -= gap_ms
  }

  ticks
}

// The hand's way to a point from the one before. A straight step would cut off a swing's tip.
fn curve_to(samples: [Sample], index: Int) -> Curve {
  (from, to) = (samples[index - 1], samples[index])
  third_ms = (F64(to.ms) - F64(from.ms)) / 3.0
  Curve {
    from: from.point(),
    from_control: from.point() + velocity_at(samples, index - 1) * third_ms,
    to_control: to.point() - velocity_at(samples, index) * third_ms,
    to: to.point(),
  }
}

fn velocity_at(samples: [Sample], index: Int) -> Point {
  (before, after) = (samples[max(index - 1, 0)], samples[min(index + 1, samples.size - 1)])
  (after.point() - before.point()) / max(F64(after.ms) - F64(before.ms), 1.0)
}

fn aim_at(ticks: [Station], index: Int) -> Point {
  reach = window_ms / tick_ms
  var total = Point {}, weights = 0.0
  for near in max(index - reach, 0)..min(index + reach + 1, ticks.size) {
    weight = bell(F64(near - index) / F64(reach))
    total += ticks[near].hand * weight
    weights += weight
  }

  total / weights
}

// Where a swing ends. `offset` is how far the hand was from its aim.
data Tip { aim: Point, offset: F64, ms: F64 }

fn tips_along(direction: Point, stations: [Station], least_swing: F64) -> List<Tip> {
  var tips = List<Tip>(), farthest: Tip? = none, outward = 1.0
  for station in stations {
    here = Tip {
      aim: station.aim,
      offset: direction.dot(station.hand - station.aim),
      ms: station.ms,
    }

    tip = farthest else here
    beyond = outward * (here.offset - tip.offset)
    if beyond >= 0.0 {
      farthest = here
    } else if beyond <= -least_swing {
      tips.push(tip)
      farthest = here
      outward = -outward
    }
  }

  tips
}

data Swing { width: F64, place: Point }

// The swings that are part of a shake.
fn shaken_swings(tips: [Tip]) -> List<Swing> {
  var runs: List<List<Swing>> = [[]]
  for i in 1..tips.size {
    (from, to) = (tips[i - 1], tips[i])
    if to.ms - from.ms < slowest_swing_ms {
      runs[runs.size - 1].push(Swing { width: (to.offset - from.offset).abs(), place: to.aim })
    } else {
      runs.push([])
    }
  }

  runs.filter(run => run.size >= fewest_swings).flat_map(run => run)
}
