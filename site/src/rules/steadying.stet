// Turns a raw stroke into a finished line. The stroke is only read, so this can be done again at
// any time, with other settings. The stages are:
//
// 1. Work out the track, and the corners that are wanted along it.
// 2. Ink it from corner to corner, and close it if it's a shape (`ink_by_way_of`).
// 3. Drop any corner that came out too gentle, and ink it again (`ink_sharply`).
// 4. See that a shape hasn't shrunk (`ink_shape`), and that a line which was drawn straight has no
//    point in it (`ink_open_line`).
import ./closing
import ./corners { Corner, Reason }
import ./curves { Run }
import ./geometry { Point }
import ./line { Line }
import ./polyline
import ./shrinking
import ./smoothing { Smoothing }
import ./spotting
import ./straight
import ./stroke { Stroke }
import ./track { Station }
import ./wheel { Rig, Steadiness }
import ./wishes { Wishes, as_wished }
import ./wobble { Wobble }

// By then the wheel is all but at the hand.
const most_easings = 12

// A shape that's too small for the wheel is fitted in this many steps.
const steps_round_tiny_shape = 48.0

pub fn steady(stroke: Stroke, smoothing: Smoothing, wishes: Wishes = Map()) -> Line {
  // A finished line starts and ends exactly where the hand did.
  spec first = stroke.samples[0]
  spec last = stroke.samples[stroke.samples.size - 1]
  claim result.start().x == first.x and result.start().y == first.y
  claim result.end().x == last.x and result.end().y == last.y

  // A turn smaller than the stroke's wobble never becomes a corner, whatever the settings or
  // wishes.
  claim every corner in result.corners {
    corner.turn.degrees() > stroke.wobble.degrees and corner.turn.depth() > stroke.wobble.size
  }

  // That turn is one that this stroke made, and it's still larger by way of the corner's own point.
  claim if track.stations(stroke) returns aimed {
    every corner in result.corners { corner.is_on(aimed) }
  }

  claim every corner in result.corners {
    corner.turn.through(corner.point).degrees() > stroke.wobble.degrees
      and corner.turn.through(corner.point).depth() > stroke.wobble.size
  }

  // The ink itself turns by more than the wobble's angle there.
  claim every i in 0..result.corners.size { result.inked_turn(i).degrees() > stroke.wobble.degrees }

  // A corner that was rounded off stays so. Long sides count only where one was asked for, or at a
  // pause if pauses make corners.
  claim every corner in result.corners { wishes.get(corner.station) != some(:curve) }
  claim every corner in result.corners {
    corner.measure != :long_sides
      or wishes.get(corner.station) == some(:corner)
      or (smoothing.corner_mode.has_pauses and corner.has_paused)
  }

  // A corner's reason is a wish just if someone asked for it.
  claim every corner in result.corners {
    (corner.reason == :wish) == (wishes.get(corner.station) == some(:corner))
  }

  // It's closed just if the hand came back to within two wobbles, from over four away. Distances
  // are taken to a billionth of a unit.
  spec began = Point { x: first.x, y: first.y }
  claim (result.join is not none)
    == (began.distance_to(Point { x: last.x, y: last.y }) <= 2.0 * stroke.wobble.size + 1e-9
      and any sample in stroke.samples {
        began.distance_to(Point { x: sample.x, y: sample.y }) > 4.0 * stroke.wobble.size + 1e-9
      })

  // Closing it makes no corner of a turn that's smaller than the wobble either.
  claim if track.stations(stroke) returns aimed {
    closing.adds_no_small_corner(result, aimed, stroke.wobble)
  }

  stations = track.stations(stroke)
  seen = spotting.find(stations, stroke.wobble, smoothing.corner_mode)
  wanted = as_wished(seen, stations, stroke.wobble, wishes)
  if closing.is_shape(stroke) {
    ink_shape(wanted, stroke, stations, smoothing.steadiness)
  } else {
    ink_open_line(wanted, stroke, stations, smoothing.steadiness)
  }
}

// It has the stroke's own ends, and is closed just if that's a shape, with no small corner there.
spec fn has_right_ends(inked: Line, stroke: Stroke, stations: [Station]) -> Bool {
  identical(inked.start(), stroke.start())
    and identical(inked.end(), stroke.end())
    and (inked.join is not none) == closing.is_shape(stroke)
    and closing.adds_no_small_corner(inked, stations, stroke.wobble)
}

// Each of its corners was wanted, and the ink turns there by more than the wobble's angle.
spec fn has_right_corners(inked: Line, wanted: [Corner], wobble: Wobble) -> Bool {
  (every corner in inked.corners {
    any known in wanted { identical(corner, known) }
  }) and every i in 0..inked.corners.size { inked.inked_turn(i).degrees() > wobble.degrees }
}

// A shape is steadied less and less, until it keeps its size.
fn ink_shape(
  wanted: [Corner],
  stroke: Stroke,
  stations: [Station],
  steadiness: Steadiness,
) -> Line {
  proved require closing.is_shape(stroke)
  claim has_right_ends(result, stroke, stations)
  claim has_right_corners(result, wanted, stroke.wobble)

  for easings in 0..=most_easings {
    rig = Rig(stroke.wobble, steadiness, easings: easings)
    inked = ink_sharply(wanted, stroke, stations, rig)
    if not shrinking.has_shrunk(stroke, inked.outline()) { return inked }

    // Following the raw points would lose its corners, which matter more than its size.
    if easings == most_easings and not inked.corners.is_empty() { return inked }
  }

  closing.close(along_raw_points(stroke), stations, stroke.wobble)
}

// A shape that's only a few stations round has to follow the raw points themselves.
fn along_raw_points(stroke: Stroke) -> Line {
  claim result.corners.is_empty() and result.join is none
  claim identical(result.start(), stroke.start()) and identical(result.end(), stroke.end())

  step = polyline.length(stroke.points()) / steps_round_tiny_shape
  Line([curves.fit(polyline.respaced(stroke.points(), step), step / 2.0)], [])
}

// If the hand went straight but its ink came to a point, the line is ruled from end to end.
fn ink_open_line(
  wanted: [Corner],
  stroke: Stroke,
  stations: [Station],
  steadiness: Steadiness,
) -> Line {
  proved require not closing.is_shape(stroke)
  claim has_right_ends(result, stroke, stations)
  claim has_right_corners(result, wanted, stroke.wobble)

  rig = Rig(stroke.wobble, steadiness)
  inked = ink_sharply(wanted, stroke, stations, rig)
  if inked.corners.is_empty() and straight.has_false_point(stroke, inked.body()) {
    return Line([fit_to([stroke.start(), stroke.end()], stroke.wobble, rig)], [])
  }

  inked
}

// Fitting can flatten a corner. Such a one is dropped, which reshapes the ink at its neighbors.
fn ink_sharply(wanted: [Corner], stroke: Stroke, stations: [Station], rig: Rig) -> Line {
  claim has_right_ends(result, stroke, stations)
  claim has_right_corners(result, wanted, stroke.wobble)

  // These go by station.
  var dropped = Map<Int, Reason>()
  loop {
    kept = wanted.filter(corner => not dropped.has(corner.station))
    inked = ink_by_way_of(kept, stroke, stations, rig)
    gentle = inked.gentle_corners(stroke.wobble.degrees)
    if gentle.is_empty() { return inked }
    for corner in gentle { dropped[corner.station] = corner.reason }

    // A gentle pause that makes no corner after all has to leave the others as they'd be without
    // it, so they get another chance.
    if gentle.any(corner => corner.reason == :gentle_pause) {
      dropped.retain((_, reason) => reason == :gentle_pause)
    }
  }
}

fn ink_by_way_of(wanted: [Corner], stroke: Stroke, stations: [Station], rig: Rig) -> Line {
  claim identical(result.corners, wanted)
  claim has_right_ends(result, stroke, stations)

  var runs = List<Run>(), from = stroke.start(), passed = 0
  for done, corner in wanted {
    invariant runs.size == done
    invariant identical(from, if done == 0 { stroke.start() } else { wanted[done - 1].point })
    invariant if done > 0 { identical(runs[0].start(), stroke.start()) }

    // Each run so far ends at its corner.
    invariant every i in 0..done { identical(runs[i].end(), wanted[i].point) }

    // It starts at the one before.
    invariant every i in 1..done { identical(runs[i].start(), wanted[i - 1].point) }

    between = stations[passed..max(passed, corner.station - corner.clearance())]
    runs.push(run_along(from, between, corner.point, stroke.wobble, rig))
    from = corner.point
    passed = corner.station + 1 + corner.clearance()
  }

  runs.push(run_along(from, stations[passed..], stroke.end(), stroke.wobble, rig))
  open = Line(runs, wanted)
  if closing.is_shape(stroke) { closing.close(open, stations, stroke.wobble) } else { open }
}

fn run_along(from: Point, stations: [Station], to: Point, wobble: Wobble, rig: Rig) -> Run {
  claim identical(result.start(), from) and identical(result.end(), to)

  fit_to(wheel.roll(from, stations, to, wobble, rig), wobble, rig)
}

fn fit_to(rut: [Point], wobble: Wobble, rig: Rig) -> Run {
  require rut.size >= 1
  claim identical(result.start(), rut[0]) and identical(result.end(), rut[rut.size - 1])

  curves.fit(polyline.respaced(rut, track.spacing(wobble.size)), rig.leeway)
}
