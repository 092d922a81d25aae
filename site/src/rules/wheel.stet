// The wheel that trails the hand. Its handle can go slack, so a shake that's shorter than the
// handle hardly moves it.
import ./geometry { Point }
import ./track { Station }
import ./wobble { Wobble }

// With any less, the ink follows a tremor closely enough to come to points.
pub const least_steadiness = 20

pub type Steadiness = Int where least_steadiness <= it <= 100

// What a steadiness comes to, for one hand.
pub data Rig {
  handle: F64,
  // How much of the tremor is taken out of the hand before it pulls, from 0 to 1.
  hindsight: F64,
  // How far the ink may stray, both in cutting a bend and in being fitted with curves.
  leeway: F64,
}

// Each easing takes a fifth of the steadiness away, for a shape that's too small to bear it all.
pub fn Rig.new(wobble: Wobble, steadiness: Steadiness, easings: Int = 0) -> Rig {
  share = F64(steadiness) / 100.0 * 0.8.pow(F64(easings))
  Rig {
    handle: share * (56.0 + 2.0 * wobble.size),
    hindsight: min(2.0 * share, 1.0),
    leeway: 0.5 + share * (0.5 * wobble.size + 5.0 * share),
  }
}

// Where the wheel is once the hand has moved.
pub fn pulled(wheel: Point, hand: Point, handle: F64) -> Point {
  distance = wheel.distance_to(hand)
  if distance <= handle { wheel } else { hand.toward(wheel, handle / distance) }
}

// The rut that the wheel leaves between being picked up at `from` and set down at `to`.
pub fn roll(from: Point, stations: [Station], to: Point, wobble: Wobble, rig: Rig) -> List<Point> {
  claim identical(result.first(), some(from)) and identical(result.last(), some(to))

  stations_per_handle = (rig.handle / track.spacing(wobble.size)).round().to_int_clamped(low: 0)
  arm = min(stations_per_handle, (stations.size - 1) / 2)
  var wheel = from
  var rut: List<Point> = [from]
  for index, station in stations {
    // A long handle would cut across a small loop, so it's held shorter where the aim bends. Near
    // an end, the bend is that of the nearest place that has room for both arms.
    bend = track.turn_at(stations, index.clamp(arm, stations.size - 1 - arm), arm).depth()
    handle = rig.handle * rig.leeway / (rig.leeway + bend)
    wheel = pulled(wheel, station.hand.toward(station.aim, rig.hindsight), handle)
    rut.push(wheel)
  }

  rut.push(to)
  rut
}
