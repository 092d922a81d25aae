import ../helpers { roof_ramp_and_path }

test "an untouched line follows the sheet" {
  lines = roof_ramp_and_path().map(drawn => drawn.steadied(Smoothing {}))
  expect lines.map(it => (it.curve_count(), it.corners.size)) == [(3, 2), (4, 0), (2, 0)]
}

test "a line's own Steadiness and its own Corners each stand in for the sheet's, separately" {
  on_sheet = Smoothing { steadiness: 30, cues: :pauses }
  expect Touches { steadiness: 80 }.smoothing(on_sheet)
    == Smoothing { steadiness: 80, cues: :pauses }
  expect Touches { cues: :nothing }.smoothing(on_sheet)
    == Smoothing { steadiness: 30, cues: :nothing }
}
