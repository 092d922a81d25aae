// Turns a press on the chosen line into wishes for its corners.
import ./corners { Corner }
import ./geometry { Point }
import ./line { Smoothing }
import ./mark { Mark }
import ./track { stations_per_arm }

pub fn nearest(found: [Corner], place: Point, reach: F64) -> Corner? {
  corner = try found.min_by(corner => corner.point.distance_to(place))
  if corner.point.distance_to(place) <= reach { corner } else { none }
}

// The line with its corner at `station` rounded off.
pub fn round_off(drawn: Mark, on_sheet: Smoothing, station: Int) -> Mark {
  // That corner goes, and none appears that wasn't there.
  claim if drawn.steadied(on_sheet) returns before and result.steadied(on_sheet) returns after {
    every corner in after.corners {
      corner.station != station and before.has_corner_at(corner.station)
    }
  }

  shown = drawn.steadied(on_sheet)
  var rounded = copy drawn
  rounded.touches.wishes[station] = :curve

  // The pen may see one turn twice, and ink either of the two, depending on the settings.
  for twin in corners.find(track.stations(drawn.stroke), drawn.stroke.wobble, :pauses_and_turns) {
    if (twin.station - station).abs() <= stations_per_arm
        and not shown.has_corner_at(twin.station) {
      rounded.touches.wishes[twin.station] = :curve
    }
  }

  // Losing a corner reshapes the ink, which can sharpen one that was too gentle to keep.
  loop {
    now = rounded.steadied(on_sheet)
    risen = now.corners.filter(corner => not shown.has_corner_at(corner.station))
    if risen.is_empty() { return rounded }
    for corner in risen { rounded.touches.wishes[corner.station] = :curve }
  }
}
