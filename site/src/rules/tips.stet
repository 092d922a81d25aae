// Places a corner's tip. Averaging blunts a turn, so the tip is moved back out from the track, but
// never farther than the hand itself went.
import ./geometry { Point, Turn }
import ./track { Station }
import ./wobble { Wobble }

// The hand's places count for this many stations to each side of the turn.
const hand_reach = 2

pub spec fn is_within_reach(point: Point, tip: Point, stations: [Station], index: Int) -> Bool {
  identical(point, tip) or any near, station in stations {
    (near - index).abs() <= hand_reach and tip.distance_to(point) <= tip.distance_to(station.hand)
  }
}

// The turn's tip, moved out as far as the hand went, less what its tremor would account for.
pub fn sharpened(turn: Turn, stations: [Station], index: Int, wobble: Wobble) -> Point {
  require 0 <= index < stations.size
  claim is_within_reach(result, turn.tip, stations, index)

  outward = ((turn.tip - turn.before).unit() + (turn.tip - turn.after).unit()).unit()
  var beyond = 0.0, farthest = index
  for near in max(index - hand_reach, 0)..min(index + hand_reach + 1, stations.size) {
    invariant 0 <= farthest < stations.size and (farthest - index).abs() <= hand_reach

    reached = outward.dot(stations[near].hand - turn.tip) - wobble.size / 4.0
    if reached > beyond { (beyond, farthest) = (reached, near) }
  }

  point = turn.tip + outward * beyond
  is_reached = turn.tip.distance_to(point) <= turn.tip.distance_to(stations[farthest].hand)
  if is_reached { point } else { turn.tip }
}

// The aim at `index`, moved no farther than the hand itself was from it thereabouts.
pub fn moved_toward(goal: Point, stations: [Station], index: Int) -> Point {
  require 0 <= index < stations.size
  claim is_within_reach(result, stations[index].aim, stations, index)

  tip = stations[index].aim
  var reach = 0.0, farthest = index
  for near in max(index - hand_reach, 0)..min(index + hand_reach + 1, stations.size) {
    invariant 0 <= farthest < stations.size and (farthest - index).abs() <= hand_reach

    reached = tip.distance_to(stations[near].hand)
    if reached > reach { (reach, farthest) = (reached, near) }
  }

  // Stopping just short keeps the floats' own rounding from taking it too far.
  point = tip + (goal - tip).unit() * min(tip.distance_to(goal), 0.999 * reach)
  if tip.distance_to(point) <= tip.distance_to(stations[farthest].hand) { point } else { tip }
}
