// What a corner is, and how a turn of the track is measured to make one. spotting.stet and
// wishes.stet propose corners, and `Corner.of` has the last word on each.
import ./geometry { Point, Turn }
import ./pauses
import ./sides { Sides }
import ./tips
import ./track { Station, stations_per_arm, turn_at }
import ./wobble { Wobble }

// Turns that are fewer stations apart than this are taken for the same one.
pub const closest_corners = 8

// Why a corner exists.
pub type Reason =
  // The hand paused at a turn that's sharp from close by.
  | sharp_pause
  // The hand turned sharply, and kept going.
  | sustained_turn
  // The hand paused at a turn that only its long, straight sides give away.
  | gentle_pause
  // Someone asked for it with "Touch up".
  | wish

// What its turn was measured between: an arm of the track to each side, or long, straight sides.
pub type Measure = arms | long_sides

// `turn` is that of the hand's aim at `station`, and `point` is where the ink turns. `has_paused`
// is whether the hand paused thereabouts, which it may have done whatever the reason is.
pub type Corner {
  pub readonly point: Point,
  pub readonly station: Int,
  pub readonly reason: Reason,
  pub readonly measure: Measure,
  pub readonly turn: Turn,
  pub readonly wobble: Wobble,
  pub readonly has_paused: Bool = false,
}
  // A turn smaller than the wobble never becomes a corner. No code can make a Corner that is.
  claim @turn.degrees() > @wobble.degrees and @turn.depth() > @wobble.size
  claim @turn.through(@point).degrees() > @wobble.degrees
    and @turn.through(@point).depth() > @wobble.size

// The ink goes straight past this many stations to each side, which would only blunt it again.
pub fn Corner.clearance(self) -> Int {
  if @measure == :long_sides { sides.blunted } else { 0 }
}

fn Corner.of(
  point: Point,
  station: Int,
  reason: Reason,
  measure: Measure,
  turn: Turn,
  wobble: Wobble,
) -> Corner? {
  claim (result is not none) == every made in [turn, turn.through(point)] {
    made.degrees() > wobble.degrees and made.depth() > wobble.size
  }

  is_large = wobble.is_smaller_than(turn) and wobble.is_smaller_than(turn.through(point))
  if is_large { Corner { point, station, reason, measure, turn, wobble } } else { none }
}

// The corner's turn is the one that this track makes, from an arm before its station to an arm
// after, or between long sides. Its point is no farther from the track than the hand itself was
// thereabouts.
pub spec fn Corner.is_on(self, stations: [Station]) -> Bool {
  0 <= @station < stations.size
    and tips.is_within_reach(@point, stations[@station].aim, stations, @station)
    and if @measure == :long_sides {
      @is_between_sides(stations)
    } else {
      @is_between_arms(stations)
    }
}

spec fn Corner.is_between_arms(self, stations: [Station]) -> Bool {
  identical(@turn.before, stations[max(@station - stations_per_arm, 0)].aim)
    and identical(@turn.tip, stations[@station].aim)
    and identical(@turn.after, stations[min(@station + stations_per_arm, stations.size - 1)].aim)
}

// Long sides reach farther along the track, which sticks out between them by more than the wobble.
spec fn Corner.is_between_sides(self, stations: [Station]) -> Bool {
  (any from in 0..@station { identical(@turn.before, stations[from].aim) })
    and (any to in @station + 1..stations.size { identical(@turn.after, stations[to].aim) })
    and @turn.through(stations[@station].aim).depth() > @wobble.size
}

// The same corner, with `has_paused` filled in.
pub fn Corner.timed(self, stations: [Station], pause_ms: F64) -> Corner {
  Corner { ..self, has_paused: pauses.is_near(stations, @station, pause_ms) }
}

pub spec fn Corner.is_made_at(
  self,
  stations: [Station],
  index: Int,
  reason: Reason,
  wobble: Wobble,
) -> Bool {
  @station == index and @reason == reason and identical(@wobble, wobble) and @is_on(stations)
}

// The corner at this station, unless its turn is within the wobble from close by.
pub fn by_arms(stations: [Station], index: Int, reason: Reason, wobble: Wobble) -> Corner? {
  require 0 <= index < stations.size
  claim if result is some(corner) {
    corner.is_made_at(stations, index, reason, wobble) and corner.measure == :arms
  }

  turn = turn_at(stations, index, stations_per_arm)
  Corner.of(tips.sharpened(turn, stations, index, wobble), index, reason, :arms, turn, wobble)
}

// The same, but long sides have the first say, if the turn has them.
pub fn by_sides_or_arms(
  stations: [Station],
  index: Int,
  reason: Reason,
  wobble: Wobble,
) -> Corner? {
  require 0 <= index < stations.size
  claim if result is some(corner) { corner.is_made_at(stations, index, reason, wobble) }

  close_up = by_arms(stations, index, reason, wobble)
  long = sides.around(stations, index, wobble) else return close_up

  // From close by, a tremor's crest can make a gentle turn look sharp.
  is_same_turn = stations[index].aim.distance_to(long.meeting) <= 2.0 * wobble.size
  if is_same_turn and long.degrees <= wobble.degrees { return none }
  by_sides(long, stations, index, reason, wobble) else return close_up
}

// The turn's tip is put back where the sides meet, so that haste doesn't count against its angle.
fn by_sides(
  long: Sides,
  stations: [Station],
  index: Int,
  reason: Reason,
  wobble: Wobble,
) -> Corner? {
  require 0 <= long.from < index < long.to < stations.size
  claim if result is some(corner) { corner.is_made_at(stations, index, reason, wobble) }

  is_at_middle = (long.middle - index).abs() < closest_corners / 2
  if not (is_at_middle and long.turn_more_than(wobble)) { return none }
  tip = stations[index].aim
  blunt = Turn { before: stations[long.from].aim, tip, after: stations[long.to].aim }
  if not (blunt.depth() > wobble.size) { return none }
  point = tips.moved_toward(long.meeting, stations, index)
  Corner.of(point, index, reason, :long_sides, blunt.through(point), wobble)
}
