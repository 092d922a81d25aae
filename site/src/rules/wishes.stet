// Lets someone's wishes overrule the corners that the pen spotted.
import json { Json }
import ./corners { Corner }
import ./pauses
import ./spotting
import ./track { Station, stations_per_arm }
import ./wobble { Wobble }

// What someone wants at a turn of one line, whatever the pen makes of it. These go by station,
// since a line may pass a place twice, and its stations are the same at every setting.
pub type Wish = corner | curve
pub type Wishes = Map<Int, Wish>
pub Wish is Json

// The corners that were found, once the wishes have had their say.
pub fn as_wished(
  found: [Corner],
  stations: [Station],
  wobble: Wobble,
  wishes: Wishes,
) -> List<Corner> {
  proved require every corner in found {
    identical(corner.wobble, wobble) and corner.is_on(stations)
  }

  claim every corner in result { is_allowed(corner, found, stations, wobble, wishes) }

  var wanted =
    found.filter(corner => not wishes.has(corner.station) and not yields_to(corner, wishes))
  if wishes.is_empty() { return wanted }

  pause_ms = pauses.threshold(stations)
  for index in 0..stations.size {
    invariant every corner in wanted { is_allowed(corner, found, stations, wobble, wishes) }

    if wishes.get(index) != some(:corner) { continue }
    corner = wished_at(stations, index, wobble, pause_ms) else continue
    wanted.push(corner.timed(stations, pause_ms))
  }

  wanted.sorted_by(corner => corner.station)
}

// One that the pen can see for itself comes back just as it was.
fn wished_at(stations: [Station], index: Int, wobble: Wobble, pause_ms: F64) -> Corner? {
  require 0 <= index < stations.size
  claim if result is some(corner) { corner.is_made_at(stations, index, :wish, wobble) }

  is_seen = spotting.reason_at(stations, index, :pauses_and_turns, pause_ms) is not none
  if is_seen and corners.by_arms(stations, index, :wish, wobble) is some(corner) { return corner }
  corners.by_sides_or_arms(stations, index, :wish, wobble)
}

// A wish at a gentle pause has the last word, though it may name a station a little to one side.
fn yields_to(corner: Corner, wishes: Wishes) -> Bool {
  (first, last) = (corner.station - stations_per_arm, corner.station + stations_per_arm)
  corner.reason == :gentle_pause and wishes.any((at, _) => first <= at <= last)
}

spec fn is_allowed(
  corner: Corner,
  found: [Corner],
  stations: [Station],
  wobble: Wobble,
  wishes: Wishes,
) -> Bool {
  identical(corner.wobble, wobble)
    and corner.is_on(stations)
    and wishes.get(corner.station) != some(:curve)
    and if wishes.get(corner.station) == some(:corner) {
      corner.reason == :wish
    } else {
      any seen in found { identical(corner, seen) }
    }
}
