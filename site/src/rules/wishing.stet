// Turns a press on the chosen line into wishes for its corners.
import ./closing
import ./corners { Corner, closest_corners }
import ./geometry { Point }
import ./mark { Mark }
import ./sides
import ./smoothing { Smoothing }
import ./spotting
import ./track { Station, stations_per_arm }
import ./wishes { Wish, as_wished }
import ./wobble { Wobble, arm_length }

// A corner that's asked for is at most this many units from the press.
const asking_reach = 40.0

// Sides that are seen from off to one side meet only roughly at the turn.
const tries_at_middle = 4

pub fn nearest(found: [Corner], place: Point, reach: F64) -> Corner? {
  corner = try found.min_by(corner => corner.point.distance_to(place))
  if corner.point.distance_to(place) <= reach { corner } else { none }
}

// The line with its corner at `station` rounded off.
pub fn round_off(drawn: Mark, on_sheet: Smoothing, station: Int) -> Mark {
  // That corner goes, and none appears that wasn't there, unless it had been asked for.
  claim if drawn.steadied(on_sheet) returns before and result.steadied(on_sheet) returns after {
    every corner in after.corners {
      corner.station != station
        and (before.has_corner_at(corner.station) or is_asked_for(drawn, corner.station))
    }
  }

  shown = drawn.steadied(on_sheet)
  var rounded = copy drawn
  rounded.touches.wishes[station] = :curve

  // The pen may see one turn twice, and ink either of the two, depending on the settings.
  for twin in known_corners(drawn, track.stations(drawn.stroke)) {
    if (twin.station - station).abs() <= stations_per_arm
        and not shown.has_corner_at(twin.station) {
      rounded.touches.wishes[twin.station] = :curve
    }
  }

  // Losing a corner reshapes the ink, which can sharpen one that was too gentle to keep.
  loop {
    invariant rounded.touches.wishes.get(station) == some(:curve)

    risen = rounded.steadied(on_sheet).corners.filter(corner => {
      not shown.has_corner_at(corner.station) and not is_asked_for(drawn, corner.station)
    })

    if risen.is_empty() { return rounded }
    for corner in risen { rounded.touches.wishes[corner.station] = :curve }
  }
}

fn is_asked_for(drawn: Mark, station: Int) -> Bool {
  drawn.touches.wishes.get(station) == some(:corner)
}

// The station at which a press asks for a corner, or none if there's only wobble near it. `reach`
// is how near a press has to be to round a corner off, and so to bring one back.
pub fn turn_near(drawn: Mark, place: Point, reach: F64) -> Int? {
  stations = track.stations(drawn.stroke)
  known = known_corners(drawn, stations)
  fresh = peaks_near(drawn, stations, place).filter(peak => {
    known.all(corner => (corner.station - peak.station).abs() >= closest_corners)
  })

  in_reach = (known + fresh).filter(corner => corner.point.distance_to(place) <= asking_reach)
  var choices = List<Corner>()
  if in_reach.max_by(corner => sharpness(stations, corner.station)) is some(sharpest) {
    choices.push(sharpest)
  }

  choices.append(known.filter(corner => {
    drawn.touches.wishes.get(corner.station) == some(:curve)
      and corner.point.distance_to(place) <= reach
  }))

  choices.min_by(corner => corner.point.distance_to(place))?.station
}

// Whether a press could mean the place where a shape closes, which no wish can change.
pub fn is_near_closing(drawn: Mark, place: Point) -> Bool {
  closing.is_shape(drawn.stroke)
    and place.distance_to_segment(drawn.stroke.start(), drawn.stroke.end()) <= asking_reach
}

// All that the line has at any setting, or would have if none were rounded off.
fn known_corners(drawn: Mark, stations: [Station]) -> List<Corner> {
  seen = spotting.find(stations, drawn.stroke.wobble, :pauses_and_turns)
  all_asked = Map.of(drawn.touches.wishes.keys(), station => (station, Wish.corner))
  as_wished(seen, stations, drawn.stroke.wobble, all_asked)
}

// A turn shows from well along its sides, so only the station that sees it best counts.
fn peaks_near(drawn: Mark, stations: [Station], place: Point) -> List<Corner> {
  usual = drawn.stroke.wobble
  var peaks = List<Corner>()
  for index, station in stations {
    if station.aim.distance_to(place) > asking_reach + arm_length(usual.size) { continue }
    here = sharpness(stations, index)
    is_peak = List.filled_by(closest_corners - 1, i => i + 1).all(away => {
      sharpness(stations, index - away) < here and sharpness(stations, index + away) <= here
    })

    if is_peak {
      peaks.push(
        corners.by_sides_or_arms(stations, middle_of_turn(stations, index, usual), :wish, usual)
          else continue
      )
    }
  }

  peaks
}

// A tremor can shift the peak of a gentle or a rounded turn, but not the place where its sides
// meet.
fn middle_of_turn(stations: [Station], peak: Int, usual: Wobble) -> Int {
  var middle = peak
  for _ in 0..tries_at_middle {
    middle = (sides.around(stations, middle, usual) else break).middle
  }

  // A peak that stands out by more than the wobble is the hand's own, such as a notch in one side.
  if sharpness(stations, peak) - sharpness(stations, middle) > usual.size { peak } else { middle }
}

// The arms are equal, so the deeper turn is the sharper. An angle can't find a hairpin's tip.
fn sharpness(stations: [Station], index: Int) -> F64 {
  track.turn_at(stations, index, stations_per_arm).depth()
}
