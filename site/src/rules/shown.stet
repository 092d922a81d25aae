// A line as the sheet shows it. Steadying is slow, so it remembers what it was worked out from, and
// is used again for as long as that's the same.
import ./line { Line }
import ./mark { Mark }
import ./smoothing { Smoothing }
import ./stroke { Stroke }
import ./wishes { Wishes }

pub type Shown {
  pub readonly stroke: Frozen<Stroke>,
  smoothing: Smoothing,
  wishes: Wishes,
  pub readonly finished: Line,
}

pub fn Shown.new(drawn: Mark, on_sheet: Smoothing) -> Shown {
  Shown {
    stroke: drawn.stroke,
    smoothing: drawn.touches.smoothing(on_sheet),
    wishes: drawn.touches.wishes,
    finished: drawn.steadied(on_sheet),
  }
}

// Whether it's just what `Shown.new` would make of these.
pub fn Shown.is_up_to_date(self, drawn: Mark, on_sheet: Smoothing) -> Bool {
  @smoothing == drawn.touches.smoothing(on_sheet)
    and @wishes == drawn.touches.wishes
    and @stroke == drawn.stroke
}
