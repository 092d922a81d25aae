// Works out where a hand was aiming. A tremor swings to both sides of the aim several times a
// second, so it cancels out of an average over a moment.
import ./geometry { Point, Turn }
import ./polyline
import ./stroke { Sample, Stroke }
import ./wobble { arm_length }

pub const stations_per_arm = 12

// The average looks this far each way, but at no more than `most_neighbors` moments.
const window_ms = 300.0
const window_wobbles = 5.0
const most_neighbors = 80
const frame_ms = 16.0

// Where the hand was aiming at some time, and where it really was.
pub data Station { aim: Point, hand: Point, ms: F64 }

fn Station.at_hand(sample: Sample) -> Station {
  Station { aim: sample.point(), hand: sample.point(), ms: F64(sample.ms) }
}

fn Station.toward(self, other: Station, share: F64) -> Station {
  Station {
    aim: @aim.toward(other.aim, share),
    hand: @hand.toward(other.hand, share),
    ms: @ms + (other.ms - @ms) * share,
  }
}

pub fn spacing(wobble_size: F64) -> F64 { arm_length(wobble_size) / F64(stations_per_arm) }

// Stations at even distances along the aim. A stroke that's only a dot has none.
pub fn stations(stroke: Stroke) -> List<Station> {
  size = stroke.wobble.size
  moments = with_stillness(stroke.samples)
  aimed = List.filled_by(moments.size, i => Station { ..moments[i], aim: aim_at(moments, i, size) })
  moving = without_dithering(aimed, size / 4.0)
  polyline.waypoints(moving.map(station => station.aim), spacing(size)).map(waypoint => {
    moving[waypoint.index].toward(moving[waypoint.index + 1], waypoint.share)
  })
}

// An index that's past either end gives the station at that end.
pub fn station_near(stations: [Station], index: Int) -> Station {
  stations[index.clamp(0, stations.size - 1)]
}

// The indexes that are no more than `reach` from this one.
pub fn indexes_near(stations: [Station], index: Int, reach: Int) -> List<Int> {
  first = max(index - reach, 0)
  List.filled_by(min(index + reach + 1, stations.size) - first, i => first + i)
}

pub fn turn_at(stations: [Station], index: Int, arm: Int) -> Turn {
  Turn {
    before: station_near(stations, index - arm).aim,
    tip: station_near(stations, index).aim,
    after: station_near(stations, index + arm).aim,
  }
}

// A mouse that's still sends nothing. This puts those moments back, so that they count in averages.
fn with_stillness(samples: [Sample]) -> List<Station> {
  var moments = List<Station>()
  for sample in samples {
    next = Station.at_hand(sample)
    held = moments.last() else next
    silence = next.ms - held.ms
    frames = (silence / frame_ms).to_int_clamped(0, most_neighbors)
    for frame in 1..frames {
      moments.push(Station { ..held, ms: held.ms + silence * F64(frame) / F64(frames) })
    }

    moments.push(next)
  }

  moments
}

// Moments count for less as they get farther away, in place as well as in time. Otherwise a quick
// sweep would be averaged with parts of the line that are much too far off to be tremor.
fn aim_at(moments: [Station], index: Int, wobble_size: F64) -> Point {
  here = moments[index]
  var total = Point {}, weights = 0.0
  for other in moments[
    max(index - most_neighbors, 0)..min(index + most_neighbors + 1, moments.size)
  ] {
    in_time = bell((other.ms - here.ms) / window_ms)
    if in_time == 0.0 { continue }
    weight = in_time * bell(here.hand.distance_to(other.hand) / (window_wobbles * wobble_size))
    total += other.hand * weight
    weights += weight
  }

  total / weights
}

// This falls smoothly from 1 in the middle to 0 at -1 and 1.
pub fn bell(x: F64) -> F64 {
  rest = max(1.0 - x * x, 0.0)
  rest * rest
}

// A resting hand's aim still stirs a little, which would tie a knot in the track.
fn without_dithering(moments: [Station], least_step: F64) -> List<Station> {
  var kept = List<Station>()
  for moment in moments {
    if kept.last() is some(latest) and latest.aim.distance_to(moment.aim) < least_step { continue }
    kept.push(moment)
  }

  kept
}
