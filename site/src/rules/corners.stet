// Tells the corners that a hand meant from its tremor. Pauses and sustained turns propose corners,
// and `Corner.of` has the last word on each.
import json { Json }
import ./geometry { Point, Turn }
import ./sides { Sides }
import ./track { Station, station_near, stations_per_arm, turn_at }
import ./wobble { Wobble }

const shortest_pause_ms = 200.0

// These are counts of stations. A pause is timed over `pause_reach` of them to each side.
const pause_reach = 2
pub const closest_corners = 8

// A pause is at a turn if it's within this many stations of it.
const rest_reach = 3

// An arm that bends by more degrees than this hasn't settled on a direction.
const most_arm_bend = 50.0

// A turn has to be this sharp, between arms of so many stations. A pause is good evidence, so it
// needs less of an angle and shorter arms.
data Sharpness { least_degrees: F64, arm: Int }
const sharp_at_pause = Sharpness { least_degrees: 25.0, arm: 8 }
const sharp_on_the_move = Sharpness { least_degrees: 42.0, arm: 16 }

// Why a corner exists.
pub type Reason =
  // The hand paused at a turn that's sharp from close by.
  | sharp_pause
  // The hand turned sharply, and kept going.
  | sustained_turn
  // The hand paused at a turn that only its long, straight sides give away.
  | gentle_pause
  // Someone asked for it with "Touch up".
  | wish

// What its turn was measured between: an arm of the track to each side, or long, straight sides.
pub type Measure = arms | long_sides

pub table Cues     | label: Str            | has_pauses: Bool | has_turns: Bool {
  pauses_and_turns | "At pauses and turns" | true             | true
  pauses           | "Only at pauses"      | true             | false
  nothing          | "None, only curves"   | false            | false
}

// What someone wants at a turn of one line, whatever the pen makes of it. These go by station,
// since a line may pass a place twice, and its stations are the same at every setting.
pub type Wish = corner | curve
pub type Wishes = Map<Int, Wish>
pub Wish is Json

// `turn` is that of the hand's aim at `station`, and `point` is where the ink turns. `has_paused`
// is whether the hand paused thereabouts, which it may have done whatever the reason is.
pub type Corner {
  pub readonly point: Point,
  pub readonly station: Int,
  pub readonly reason: Reason,
  pub readonly measure: Measure,
  pub readonly turn: Turn,
  pub readonly wobble: Wobble,
  pub readonly has_paused: Bool = false,
}
  // A turn smaller than the wobble never becomes a corner. No code can make a Corner that is.
  claim @turn.degrees() > @wobble.degrees and @turn.depth() > @wobble.size
  claim @turn.through(@point).degrees() > @wobble.degrees
    and @turn.through(@point).depth() > @wobble.size

// The ink goes straight past this many stations to each side, which would only blunt it again.
pub fn Corner.clearance(self) -> Int {
  if @measure == :long_sides { sides.blunted } else { 0 }
}

fn Corner.of(
  point: Point,
  station: Int,
  reason: Reason,
  measure: Measure,
  turn: Turn,
  wobble: Wobble,
) -> Corner? {
  claim (result is not none) == every made in [turn, turn.through(point)] {
    made.degrees() > wobble.degrees and made.depth() > wobble.size
  }

  is_large = wobble.is_smaller_than(turn) and wobble.is_smaller_than(turn.through(point))
  if is_large { Corner { point, station, reason, measure, turn, wobble } } else { none }
}

// The corner's turn is the one that this track makes, from an arm before its station to an arm
// after, or between long sides. Its point is no farther from the track than the hand itself was
// thereabouts.
pub spec fn Corner.is_on(self, stations: [Station]) -> Bool {
  0 <= @station < stations.size
    and is_within_reach(@point, stations[@station].aim, stations, @station)
    and if @measure == :long_sides {
      @is_between_sides(stations)
    } else {
      @is_between_arms(stations)
    }
}

spec fn Corner.is_between_arms(self, stations: [Station]) -> Bool {
  identical(@turn.before, stations[max(@station - stations_per_arm, 0)].aim)
    and identical(@turn.tip, stations[@station].aim)
    and identical(@turn.after, stations[min(@station + stations_per_arm, stations.size - 1)].aim)
}

// Long sides reach farther along the track, which sticks out between them by more than the wobble.
spec fn Corner.is_between_sides(self, stations: [Station]) -> Bool {
  (any from in 0..@station { identical(@turn.before, stations[from].aim) })
    and (any to in @station + 1..stations.size { identical(@turn.after, stations[to].aim) })
    and @turn.through(stations[@station].aim).depth() > @wobble.size
}

spec fn is_within_reach(point: Point, tip: Point, stations: [Station], index: Int) -> Bool {
  identical(point, tip) or any near, station in stations {
    (near - index).abs() <= pause_reach and tip.distance_to(point) <= tip.distance_to(station.hand)
  }
}

// The corners along a track, in order.
pub fn find(stations: [Station], wobble: Wobble, cues: Cues) -> List<Corner> {
  claim every corner in result { identical(corner.wobble, wobble) and corner.is_on(stations) }
  claim every corner in result {
    corner.measure != :long_sides or (cues.has_pauses and corner.has_paused)
  }

  claim every corner in result { corner.reason != :wish }

  pause_ms = pause_threshold(stations)
  var candidates = List<Corner>()
  for index in 0..stations.size {
    invariant every corner in candidates {
      identical(corner.wobble, wobble)
        and corner.is_on(stations)
        and corner.measure == :arms
        and corner.reason != :wish
    }

    reason = reason_at(stations, index, cues, pause_ms) else continue
    candidates.push(by_arms(stations, index, reason, wobble) else continue)
  }

  var found = best_of_each_cluster(candidates).map(corner => corner.timed(stations, pause_ms))
  if not cues.has_pauses { return found }
  found.append(at_gentle_pauses(found, stations, wobble, pause_ms))
  found.sorted_by(corner => corner.station)
}

// From close by, a gentle turn is within a large wobble. So a pause that made none of the `known`
// corners is measured by its long sides.
fn at_gentle_pauses(
  known: [Corner],
  stations: [Station],
  wobble: Wobble,
  pause_ms: F64,
) -> List<Corner> {
  claim every corner in result {
    identical(corner.wobble, wobble)
      and corner.is_on(stations)
      and corner.has_paused
      and corner.reason == :gentle_pause
  }

  var taken = List.filled(stations.size, false)
  for corner in known {
    for near in within(stations, corner.station, stations_per_arm) { taken[near] = true }
  }

  var best = List<Corner>(), best_miss = 0.0
  for index in 0..stations.size {
    if taken[index] or not has_rested(stations, index, pause_ms) { continue }
    if not sides.may_come_to_tip(stations, index, wobble) { continue }
    long = sides.around(stations, index, wobble) else continue
    if not (long.turn_more_than(wobble) and long.come_to_tip(stations, index, wobble)) { continue }
    corner = Corner {
      ..by_sides_or_arms(stations, index, :gentle_pause, wobble) else continue,
      has_paused: true,
    }

    miss = stations[index].aim.distance_to(long.meeting)
    if best.last() is some(rival) and index - rival.station <= stations_per_arm {
      if miss < best_miss { (best[best.size - 1], best_miss) = (corner, miss) }
    } else {
      best.push(corner)
      best_miss = miss
    }
  }

  best
}

// It counts as a pause if the hand paused there, however it was found.
fn Corner.timed(self, stations: [Station], pause_ms: F64) -> Corner {
  Corner { ..self, has_paused: has_rested(stations, @station, pause_ms) }
}

fn has_rested(stations: [Station], index: Int, pause_ms: F64) -> Bool {
  within(stations, index, rest_reach).any(near => time_near(stations, near) >= pause_ms)
}

fn within(stations: [Station], index: Int, reach: Int) -> List<Int> {
  first = max(index - reach, 0)
  List.filled_by(min(index + reach + 1, stations.size) - first, i => first + i)
}

// The corners that were found, once the wishes have had their say.
pub fn as_wished(
  found: [Corner],
  stations: [Station],
  wobble: Wobble,
  wishes: Wishes,
) -> List<Corner> {
  proved require every corner in found {
    identical(corner.wobble, wobble) and corner.is_on(stations)
  }

  claim every corner in result { corner.is_allowed(found, stations, wobble, wishes) }

  var wanted =
    found.filter(corner => not wishes.has(corner.station) and not corner.yields_to(wishes))
  if wishes.is_empty() { return wanted }

  pause_ms = pause_threshold(stations)
  for index in 0..stations.size {
    invariant every corner in wanted { corner.is_allowed(found, stations, wobble, wishes) }

    if wishes.get(index) != some(:corner) { continue }

    wanted.push(
      (wished_at(stations, index, wobble, pause_ms) else continue).timed(stations, pause_ms)
    )
  }

  wanted.sorted_by(corner => corner.station)
}

// One that the pen can see for itself comes back just as it was.
fn wished_at(stations: [Station], index: Int, wobble: Wobble, pause_ms: F64) -> Corner? {
  require 0 <= index < stations.size
  claim if result is some(corner) { corner.is_made_at(stations, index, :wish, wobble) }

  is_seen = reason_at(stations, index, :pauses_and_turns, pause_ms) is not none
  if is_seen and by_arms(stations, index, :wish, wobble) is some(corner) { return corner }
  by_sides_or_arms(stations, index, :wish, wobble)
}

// A wish at a gentle pause has the last word, though it may name a station a little to one side.
fn Corner.yields_to(self, wishes: Wishes) -> Bool {
  @reason == :gentle_pause
    and wishes.any((at, _) => @station - stations_per_arm <= at <= @station + stations_per_arm)
}

spec fn Corner.is_allowed(
  self,
  found: [Corner],
  stations: [Station],
  wobble: Wobble,
  wishes: Wishes,
) -> Bool {
  identical(@wobble, wobble)
    and @is_on(stations)
    and wishes.get(@station) != some(:curve)
    and if wishes.get(@station) == some(:corner) {
      @reason == :wish
    } else {
      any seen in found { identical(self, seen) }
    }
}

spec fn Corner.is_made_at(
  self,
  stations: [Station],
  index: Int,
  reason: Reason,
  wobble: Wobble,
) -> Bool {
  @station == index and @reason == reason and identical(@wobble, wobble) and @is_on(stations)
}

// The corner at this station, unless its turn is within the wobble from close by.
fn by_arms(stations: [Station], index: Int, reason: Reason, wobble: Wobble) -> Corner? {
  require 0 <= index < stations.size
  claim if result is some(corner) {
    corner.is_made_at(stations, index, reason, wobble) and corner.measure == :arms
  }

  turn = turn_at(stations, index, stations_per_arm)
  Corner.of(sharpened_tip(turn, stations, index, wobble), index, reason, :arms, turn, wobble)
}

// The same, but long sides have the first say, if the turn has them.
pub fn by_sides_or_arms(
  stations: [Station],
  index: Int,
  reason: Reason,
  wobble: Wobble,
) -> Corner? {
  require 0 <= index < stations.size
  claim if result is some(corner) { corner.is_made_at(stations, index, reason, wobble) }

  close_up = by_arms(stations, index, reason, wobble)
  long = sides.around(stations, index, wobble) else return close_up

  // From close by, a tremor's crest can make a gentle turn look sharp.
  is_same_turn = stations[index].aim.distance_to(long.meeting) <= 2.0 * wobble.size
  if is_same_turn and long.degrees <= wobble.degrees { return none }
  by_sides(long, stations, index, reason, wobble) else return close_up
}

// The turn's tip is put back where the sides meet, so that haste doesn't count against its angle.
fn by_sides(
  long: Sides,
  stations: [Station],
  index: Int,
  reason: Reason,
  wobble: Wobble,
) -> Corner? {
  require 0 <= long.from < index < long.to < stations.size
  claim if result is some(corner) { corner.is_made_at(stations, index, reason, wobble) }

  is_at_middle = (long.middle - index).abs() < closest_corners / 2
  if not (is_at_middle and long.turn_more_than(wobble)) { return none }
  tip = stations[index].aim
  blunt = Turn { before: stations[long.from].aim, tip, after: stations[long.to].aim }
  if not (blunt.depth() > wobble.size) { return none }
  point = moved_toward(long.meeting, stations, index)
  Corner.of(point, index, reason, :long_sides, blunt.through(point), wobble)
}

// The aim at `index`, moved no farther than the hand itself was from it thereabouts.
fn moved_toward(goal: Point, stations: [Station], index: Int) -> Point {
  require 0 <= index < stations.size
  claim is_within_reach(result, stations[index].aim, stations, index)

  tip = stations[index].aim
  var reach = 0.0, farthest = index
  for near in max(index - pause_reach, 0)..min(index + pause_reach + 1, stations.size) {
    invariant 0 <= farthest < stations.size and (farthest - index).abs() <= pause_reach

    reached = tip.distance_to(stations[near].hand)
    if reached > reach { (reach, farthest) = (reached, near) }
  }

  // Stopping just short keeps the floats' own rounding from taking it too far.
  point = tip + (goal - tip).unit() * min(tip.distance_to(goal), 0.999 * reach)
  if tip.distance_to(point) <= tip.distance_to(stations[farthest].hand) { point } else { tip }
}

// Why the pen would see a corner at this station, from close by.
fn reason_at(stations: [Station], index: Int, cues: Cues, pause_ms: F64) -> Reason? {
  has_paused = time_near(stations, index) >= pause_ms
  if cues.has_pauses and has_paused and is_sharp(stations, index, sharp_at_pause) {
    return :sharp_pause
  }

  is_sustained = stations_per_arm <= index < stations.size - stations_per_arm
  if cues.has_turns and is_sustained and is_sharp(stations, index, sharp_on_the_move) {
    return :sustained_turn
  }

  none
}

fn time_near(stations: [Station], index: Int) -> F64 {
  station_near(stations, index + pause_reach).ms - station_near(stations, index - pause_reach).ms
}

// A slow hand lingers everywhere, so a pause has to stand out from the stroke's usual pace.
fn pause_threshold(stations: [Station]) -> F64 {
  times = List.filled_by(stations.size, index => time_near(stations, index)).sorted()
  usual = times.get(times.size / 2) else return shortest_pause_ms
  usual + max(shortest_pause_ms, usual / 2.0)
}

// A circle turns too, but no more at one place than along the arms to either side of it. So this
// takes the arms' own bends away from the turn. What's left is 0 on a circle of any size.
fn is_sharp(stations: [Station], index: Int, needed: Sharpness) -> Bool {
  degrees = turn_at(stations, index, needed.arm).signed_degrees()
  if degrees.abs() < needed.least_degrees { return false }

  half = needed.arm / 2
  bend_before = turn_at(stations, index - half, half).signed_degrees()
  bend_after = turn_at(stations, index + half, half).signed_degrees()
  kink = degrees.abs() - degrees.sign() * (bend_before + bend_after)
  max(bend_before.abs(), bend_after.abs()) <= most_arm_bend and kink >= needed.least_degrees
}

// Averaging rounds off a corner that was taken on the move. So this moves the tip back out as far
// as the hand went, less what its tremor would account for.
fn sharpened_tip(turn: Turn, stations: [Station], index: Int, wobble: Wobble) -> Point {
  require 0 <= index < stations.size
  claim is_within_reach(result, turn.tip, stations, index)

  outward = ((turn.tip - turn.before).unit() + (turn.tip - turn.after).unit()).unit()
  var beyond = 0.0, farthest = index
  for near in max(index - pause_reach, 0)..min(index + pause_reach + 1, stations.size) {
    invariant 0 <= farthest < stations.size and (farthest - index).abs() <= pause_reach

    reached = outward.dot(stations[near].hand - turn.tip) - wobble.size / 4.0
    if reached > beyond { (beyond, farthest) = (reached, near) }
  }

  point = turn.tip + outward * beyond
  is_reached = turn.tip.distance_to(point) <= turn.tip.distance_to(stations[farthest].hand)
  if is_reached { point } else { turn.tip }
}

// Several stations in a row see the same corner. A pause wins, and then the deepest turn.
fn best_of_each_cluster(candidates: [Corner]) -> List<Corner> {
  claim every corner in result {
    any candidate in candidates { identical(corner, candidate) }
  }

  var best = List<Corner>()
  for corner in candidates {
    if best.last() is some(rival) and corner.station - rival.station < closest_corners {
      if corner.rank() > rival.rank() { best[best.size - 1] = corner }
    } else {
      best.push(corner)
    }
  }

  best
}

fn Corner.rank(self) -> (Bool, F64) { (@reason == :sharp_pause, @turn.depth()) }
