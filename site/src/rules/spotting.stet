// Spots the corners that a hand meant, by its pauses and its sustained turns.
import ./corners { Corner, Reason, closest_corners }
import ./pauses
import ./sides
import ./smoothing { CornerMode }
import ./track { Station, stations_per_arm, turn_at }
import ./wobble { Wobble }

// An arm that bends by more degrees than this hasn't settled on a direction.
const most_arm_bend = 50.0

// A turn has to be this sharp, between arms of so many stations. A pause is good evidence, so it
// needs less of an angle and shorter arms.
data Sharpness { least_degrees: F64, arm: Int }
const sharp_at_pause = Sharpness { least_degrees: 25.0, arm: 8 }
const sharp_on_the_move = Sharpness { least_degrees: 42.0, arm: 16 }

// The corners along a track, in order.
pub fn find(stations: [Station], wobble: Wobble, corner_mode: CornerMode) -> List<Corner> {
  claim every corner in result { identical(corner.wobble, wobble) and corner.is_on(stations) }
  claim every corner in result {
    corner.measure != :long_sides or (corner_mode.has_pauses and corner.has_paused)
  }

  claim every corner in result { corner.reason != :wish }

  pause_ms = pauses.threshold(stations)
  sharp = at_sharp_turns(stations, wobble, corner_mode, pause_ms)
  if not corner_mode.has_pauses { return sharp }
  (sharp + at_gentle_pauses(sharp, stations, wobble, pause_ms)).sorted_by(corner => corner.station)
}

fn at_sharp_turns(
  stations: [Station],
  wobble: Wobble,
  corner_mode: CornerMode,
  pause_ms: F64,
) -> List<Corner> {
  claim every corner in result { is_seen_close_up(corner, stations, wobble) }

  var candidates = List<Corner>()
  for index in 0..stations.size {
    invariant every corner in candidates { is_seen_close_up(corner, stations, wobble) }

    reason = reason_at(stations, index, corner_mode, pause_ms) else continue
    candidates.push(corners.by_arms(stations, index, reason, wobble) else continue)
  }

  best_of_each_cluster(candidates).map(corner => corner.timed(stations, pause_ms))
}

spec fn is_seen_close_up(corner: Corner, stations: [Station], wobble: Wobble) -> Bool {
  identical(corner.wobble, wobble)
    and corner.is_on(stations)
    and corner.measure == :arms
    and corner.reason != :wish
}

// From close by, a gentle turn is within a large wobble. So a pause that made none of the `known`
// corners is measured by its long sides.
fn at_gentle_pauses(
  known: [Corner],
  stations: [Station],
  wobble: Wobble,
  pause_ms: F64,
) -> List<Corner> {
  claim every corner in result {
    identical(corner.wobble, wobble)
      and corner.is_on(stations)
      and corner.has_paused
      and corner.reason == :gentle_pause
  }

  var taken = List.filled(stations.size, false)
  for corner in known {
    for near in track.indexes_near(stations, corner.station, stations_per_arm) {
      taken[near] = true
    }
  }

  var best = List<Corner>(), best_miss = 0.0
  for index in 0..stations.size {
    if taken[index] or not pauses.is_near(stations, index, pause_ms) { continue }
    if not sides.may_come_to_tip(stations, index, wobble) { continue }
    long = sides.around(stations, index, wobble) else continue
    if not (long.turn_more_than(wobble) and long.come_to_tip(stations, index, wobble)) { continue }
    made = corners.by_sides_or_arms(stations, index, :gentle_pause, wobble) else continue
    corner = made.timed(stations, pause_ms)
    miss = stations[index].aim.distance_to(long.meeting)
    if best.last() is some(rival) and index - rival.station <= stations_per_arm {
      if miss < best_miss { (best[best.size - 1], best_miss) = (corner, miss) }
    } else {
      best.push(corner)
      best_miss = miss
    }
  }

  best
}

// Why the pen would see a corner at this station, from close by.
pub fn reason_at(
  stations: [Station],
  index: Int,
  corner_mode: CornerMode,
  pause_ms: F64,
) -> Reason? {
  has_paused = pauses.is_at(stations, index, pause_ms)
  if corner_mode.has_pauses and has_paused and is_sharp(stations, index, sharp_at_pause) {
    return :sharp_pause
  }

  is_sustained = stations_per_arm <= index < stations.size - stations_per_arm
  if corner_mode.has_turns and is_sustained and is_sharp(stations, index, sharp_on_the_move) {
    return :sustained_turn
  }

  none
}

// A circle turns too, but no more at one place than along the arms to either side of it. So this
// takes the arms' own bends away from the turn. What's left is 0 on a circle of any size.
fn is_sharp(stations: [Station], index: Int, needed: Sharpness) -> Bool {
  degrees = turn_at(stations, index, needed.arm).signed_degrees()
  if degrees.abs() < needed.least_degrees { return false }

  half = needed.arm / 2
  bend_before = turn_at(stations, index - half, half).signed_degrees()
  bend_after = turn_at(stations, index + half, half).signed_degrees()
  kink = degrees.abs() - degrees.sign() * (bend_before + bend_after)
  max(bend_before.abs(), bend_after.abs()) <= most_arm_bend and kink >= needed.least_degrees
}

// Several stations in a row see the same corner. A pause wins, and then the deepest turn.
fn best_of_each_cluster(candidates: [Corner]) -> List<Corner> {
  claim every corner in result {
    any candidate in candidates { identical(corner, candidate) }
  }

  var best = List<Corner>()
  for corner in candidates {
    if best.last() is some(rival) and corner.station - rival.station < closest_corners {
      if rank(corner) > rank(rival) { best[best.size - 1] = corner }
    } else {
      best.push(corner)
    }
  }

  best
}

fn rank(corner: Corner) -> (Bool, F64) { (corner.reason == :sharp_pause, corner.turn.depth()) }
