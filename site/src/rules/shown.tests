import ../testing/examples { roof_ramp_and_path }
import ./mark { Pen, Touches }

test "a shown line is out of date once its stroke, its smoothing or its wishes change" {
  [drawn, another, _] = roof_ramp_and_path() else panic("three lines")
  shown = Shown(drawn, Smoothing {})
  expect shown.is_up_to_date(drawn, Smoothing {}) and not shown.is_up_to_date(another, Smoothing {})
  for on_sheet in [Smoothing { steadiness: 55 }, Smoothing { corner_mode: :pauses }] {
    expect not shown.is_up_to_date(drawn, on_sheet)
  }

  wishes: Wishes = Map.of([260], station => (station, :curve))
  for touches in [
    Touches { steadiness: 55 },
    Touches { corner_mode: :pauses },
    Touches { wishes },
  ] {
    expect not shown.is_up_to_date(Mark { ..drawn, touches }, Smoothing {})
  }
}

test "a new pen leaves it up to date, and so does a setting that the line doesn't follow" {
  drawn = Mark { ..roof_ramp_and_path()[0], touches: Touches { steadiness: 80 } }
  repainted = Mark { ..drawn, pen: Pen { ink: :leaf } }
  expect Shown(drawn, Smoothing {}).is_up_to_date(repainted, Smoothing { steadiness: 20 })
}
