import json
import ../testing/examples { roof_ramp_and_path }
import ../testing/path_readers { are_near }
import ./geometry { Point }

test "an untouched line follows the sheet" {
  lines = roof_ramp_and_path().map(drawn => drawn.steadied(Smoothing {}))
  expect lines.map(it => (it.body().size, it.corners.size)) == [(3, 2), (4, 0), (2, 0)]
}

test "a line's own Steadiness and its own Corners each stand in for the sheet's, separately" {
  on_sheet = Smoothing { steadiness: 30, corner_mode: :pauses }
  expect Touches { steadiness: 80 }.smoothing(on_sheet)
    == Smoothing { steadiness: 80, corner_mode: :pauses }
  expect Touches { corner_mode: :nothing }.smoothing(on_sheet)
    == Smoothing { steadiness: 30, corner_mode: :nothing }
}

// Wishes are saved by station, so a change to the track would have to convert them.
test "saved wishes still mean the turns that they did" {
  (line, saved, corner) = each(
    (0, `{"wishes":[[260,"curve"]]}`, Point(100.0, 300.0)),
    (1, `{"steadiness":80,"cues":"nothing","wishes":[[105,"corner"]]}`, Point(750.0, 550.0)),
  )

  drawn = Mark { ..roof_ramp_and_path()[line], touches: json.decode<Touches>(saved) }
  expect are_near(drawn.steadied(Smoothing {}).corners.map(found => found.point), [corner], 3.0)
}
