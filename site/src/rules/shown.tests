import ../testing/examples { roof_ramp_and_path }
import ./mark { Pen, Touches }

test "a shown line is out of date once its smoothing or its wishes change" {
  drawn = roof_ramp_and_path()[0]
  shown = Shown(drawn, Smoothing {})
  expect shown.is_up_to_date(drawn, Smoothing {})
  for on_sheet in [Smoothing { steadiness: 55 }, Smoothing { corner_mode: :pauses }] {
    expect not shown.is_up_to_date(drawn, on_sheet)
  }

  wishes: Wishes = Map.of([260], station => (station, :curve))
  for touches in [
    Touches { steadiness: 55 },
    Touches { corner_mode: :pauses },
    Touches { wishes },
  ] {
    expect not shown.is_up_to_date(Mark { ..drawn, touches }, Smoothing {})
  }
}

test "a new pen leaves it up to date, and so does a setting that the line doesn't follow" {
  drawn = Mark { ..roof_ramp_and_path()[0], touches: Touches { steadiness: 80 } }
  repainted = Mark { ..drawn, pen: Pen { ink: :leaf } }
  expect Shown(drawn, Smoothing {}).is_up_to_date(repainted, Smoothing { steadiness: 20 })
}

test "refreshing follows lines that come, go and change" {
  [kept, erased, added] = roof_ramp_and_path() else panic("three lines")
  touched = Mark { ..kept, touches: Touches { corner_mode: :nothing } }
  before: Marks = Map.of([("a", kept), ("b", kept), ("c", erased)], entry => entry)
  after: Marks = Map.of([("a", kept), ("b", touched), ("d", added)], entry => entry)
  lines = refreshed(refreshed(ShownLines(), before, Smoothing {}), after, Smoothing {})
  expect lines.map((id, shown) => (id, shown.finished))
    == after.map((id, drawn) => (id, drawn.steadied(Smoothing {})))
}
