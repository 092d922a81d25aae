import ../testing/examples { roof_ramp_and_path }
import ../testing/hands { Tremor, mark_of, timed }
import ./geometry { Point }
import ./mark { Pen, Touches }
import ./track

// It has one line, which sets off from the origin.
fn original_through(points: [Point], smoothing: Smoothing = Smoothing {}) -> Original {
  drawn = mark_of(timed([Point {}] + points), 4.0, degrees: 10.0, pen: Pen { ink: :leaf })
  Original { smoothing, marks: [drawn] }
}

test "an original opens as it was saved" (places: List<(i16, i16)>, smoothing: Smoothing) {
  original = original_through(places.map(((x, y)) => Point(F64(x), F64(y)) / 37.0), smoothing)
  expect read(original.write()) == original
}

test "a picture has the steadied line and nothing else" {
  expect original_through([Point(45.0, 1.0), Point(90.0, 0.0)]).picture() == """
    <svg xmlns="http://www.w3.org/2000/svg" viewBox="0 0 1000 640">
    <g fill="none" stroke-linecap="round" stroke-linejoin="round">
    <path stroke="#3d8a4b" stroke-width="5" d="M0,0 C30,0 60,0 90,0"/>
    </g>
    </svg>
    """
}

test "other files are refused" {
  expect read(each("", "[]", `{"marks":[]}`, "<svg/>")) fails Unreadable {}
}

test "an endless line may freeze the page" {
  endless = original_through(List.filled_by(200, i => Point(20_000.0 * F64(i % 2), 0.0)))
  expect read(endless.write()).may_freeze_page()
}

test "a picture has every line, in order" {
  marks = [30.0, 60.0, 90.0].flat_map(x => original_through([Point(x, 0.0)]).marks)
  lines = Original { smoothing: Smoothing {}, marks }.picture().lines()
  expect lines.filter_map(text => text.cut_text(" d=").1)
    == [`"M0,0 C10,0 20,0 30,0"/>`, `"M0,0 C20,0 40,0 60,0"/>`, `"M0,0 C30,0 60,0 90,0"/>`]
}

// A shake of 40 pixels, on a phone.
test "half an hour's drawing by a very shaky hand opens again" {
  tremor = Tremor { width: 116.0, rate: 8.0, roundness: 0.5 }
  original = original_through(tremor.added_to(List.filled(30 * 60_000 / 16, Point {})))
  expect read(original.write()) == original
}

test "a small file whose few points are far apart may freeze the page" {
  expect original_through(List.filled_by(130, i => Point(20_000.0 * F64(i % 2), 0.0)))
    .may_freeze_page()
}

// The time that a line takes goes by its stations, and the least wobble has the most.
test "a file that opens unasked has no more to smooth than its size suggests" (
  places: List<(i8, i8)>,
) {
  points = [Point {}] + places.map(((x, y)) => Point(F64(x), F64(y)) * 150.0)
  drawn = mark_of(timed(points, ms_apart: 0.0), 0.5, degrees: 0.0)
  original = Original { smoothing: Smoothing {}, marks: [drawn] }
  expect original.may_freeze_page()
    or track.stations(drawn.stroke).size <= 100_000 + 4 * original.write().size
}

test "ten minutes of an ordinary shake opens unasked" {
  points = Tremor { width: 40.0 }.added_to(List.filled(10 * 60_000 / 16, Point {}))
  expect not original_through(points).may_freeze_page()
}

test "an original opens at the steadiness that it was saved with, or at 20% if that was less" {
  for percent in 0..=100 {
    opened = read(`{"smoothing":{"cues":"pauses","steadiness":` + "{percent}" + `},"marks":[]}`)
    expect opened.smoothing == Smoothing { steadiness: max(percent, 20), corner_mode: :pauses }
  }

  expect read(
    `{"smoothing":{"steadiness":` + each("-1", "101") + `},"marks":[]}`
  ) fails Unreadable {}
}

test "a line's own smoothing is in both files, whatever the sheet's is" (on_sheet: Smoothing) {
  drawn = roof_ramp_and_path()[1]
  marks = [Mark { ..drawn, touches: Touches { steadiness: 80, corner_mode: :nothing } }]
  touched = Original { smoothing: on_sheet, marks }
  plain = Original {
    smoothing: Smoothing { steadiness: 80, corner_mode: :nothing },
    marks: [drawn],
  }

  expect read(touched.write()) == touched and touched.picture() == plain.picture()
}
