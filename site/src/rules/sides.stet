// From close by, a turn can pass for wobble, if it's gentle or was taken in a hurry and so blunted
// by averaging. This measures it by the straight sides that lead up to it.
import ./geometry { Point, Turn }
import ./polyline
import ./track { Station, stations_per_arm }
import ./wobble { Wobble, arm_length }

// These are counts of stations. The first few to each side are too blunted to show its direction,
// and a side that's longer than the longest would show it no better.
pub const blunted = stations_per_arm
const shortest_side = 6
const longest_side = 32 * stations_per_arm

// This share of a rest's turn has to show from close by, if its sides are long or if they're short.
const shown_by_long = 0.5
const shown_by_short = 0.85
const long_arms = 6.0
const short_arms = 4.0

// The sides reach to the stations `from` and `to`, and would meet at `meeting`, to which `middle`
// is the nearest station. They differ by `degrees`, of which their own bends account for `bent`.
pub data Sides { from: Int, to: Int, middle: Int, meeting: Point, degrees: F64, bent: F64 }

// `heading` points away from the turn. `bend` is in degrees for each station.
data Side { size: Int, center: Point, heading: Point, bend: F64 }

// Any two stretches of a wide arc differ too, but only by their bends.
pub fn Sides.turn_more_than(self, wobble: Wobble) -> Bool {
  @degrees - @bent > max(wobble.degrees, @degrees / 3.0)
}

// Averaging hardly blunts a turn that the hand rested at. So unlike a curve, it reaches to where
// its sides meet, and most of it shows from close by. A short stretch of any curve passes for
// straight, so short sides have to show more.
pub fn Sides.come_to_tip(self, stations: [Station], index: Int, wobble: Wobble) -> Bool {
  arms = F64(min(index - @from, @to - index)) / F64(stations_per_arm)
  longness = ((arms - short_arms) / (long_arms - short_arms)).clamp(0.0, 1.0)
  share = shown_by_short + (shown_by_long - shown_by_short) * longness
  stations[index].aim.distance_to(@meeting) <= wobble.size / 2.0 + 1.0
    and track.turn_at(stations, index, stations_per_arm).degrees() > share * @degrees
}

// Finding the sides is slow, and this rules out most rests on a straight stretch without them.
pub fn may_come_to_tip(stations: [Station], index: Int, wobble: Wobble) -> Bool {
  track.turn_at(stations, index, stations_per_arm).degrees() > shown_by_long * wobble.degrees
}

// It's none unless there are two straight sides, which meet within two arms of this station.
pub fn around(stations: [Station], index: Int, wobble: Wobble) -> Sides? {
  before = try side(stations, index, -1, wobble.size)
  after = try side(stations, index, 1, wobble.size)
  crossing = before.heading.cross(after.heading)
  if crossing == 0.0 { return none }
  meeting = before.center
    + before.heading * ((after.center - before.center).cross(after.heading) / crossing)
  if stations[index].aim.distance_to(meeting) > 2.0 * arm_length(wobble.size) { return none }

  degrees = (before.heading * -1.0).degrees_to(after.heading)
  bent = after.bend * F64(blunted + after.size / 2) - before.bend * F64(blunted + before.size / 2)
  nearby = List.filled_by(2 * blunted + 1, i => index - blunted + i)
  Sides {
    from: index - blunted - before.size + 1,
    to: index + blunted + after.size - 1,
    middle: nearby.min_by(near => stations[near].aim.distance_to(meeting)) else index,
    meeting,
    degrees: degrees.abs(),
    bent: max(degrees.sign() * bent, 0.0),
  }
}

// The side that's before `index` (if `step` is -1) or after it (if it's 1).
fn side(stations: [Station], index: Int, step: Int, width: F64) -> Side? {
  var aims = List<Point>()
  for away in blunted..blunted + longest_side {
    aims.push((stations.get(index + step * away) else break).aim)
  }

  (in_band, size) = straight_counts(aims, width)
  if size < shortest_side { return none }

  // A bend hardly shows through the tremor until beyond the side, but the next turn shows there
  // too.
  bending = (size + in_band) / 2
  course = thirds(aims[..size])
  bend = thirds(aims[..bending]).signed_degrees() / (F64(bending - bending / 3) / 2.0)
  Side { size, center: polyline.center(aims[..size]), heading: course.after - course.before, bend }
}

// What's left of the tremor cancels out of the middle of each third.
fn thirds(points: [Point]) -> Turn {
  third = points.size / 3
  Turn {
    before: polyline.center(points[..third]),
    tip: polyline.center(points[third..points.size - third]),
    after: polyline.center(points[points.size - third..]),
  }
}

// How many of the points keep within `width` of a straight line, and how many of those come before
// the turn that takes the rest away from it.
fn straight_counts(points: [Point], width: F64) -> (Int, Int) {
  var in_band = 1
  while in_band < points.size {
    count = min(in_band + 1 + in_band / 16, points.size)
    var farthest = 0, most = 0.0
    for i, point in points[..count] {
      off = point.distance_to_segment(points[0], points[count - 1])
      if off > most { (farthest, most) = (i, off) }
    }

    if most > width { return (in_band, min(farthest + 1, in_band)) }
    in_band = count
  }

  (points.size, points.size)
}
