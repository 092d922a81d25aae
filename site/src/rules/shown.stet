// A line as the sheet shows it. Steadying is slow, so it remembers its settings and wishes, and is
// used again for as long as those are the same.
import ./changes { Marks }
import ./line { Line }
import ./mark { Mark }
import ./smoothing { Smoothing }
import ./stroke { Stroke }
import ./wishes { Wishes }

pub type Shown {
  pub readonly stroke: Frozen<Stroke>,
  smoothing: Smoothing,
  wishes: Wishes,
  pub readonly finished: Line,
}

// By the lines' ids, and in that order. Each is frozen, so that a page can tell at a glance that
// it's the same as before.
pub type ShownLines = Map<Text, Frozen<Shown>>

pub fn Shown.new(drawn: Mark, on_sheet: Smoothing) -> Shown {
  Shown {
    stroke: drawn.stroke,
    smoothing: drawn.touches.smoothing(on_sheet),
    wishes: drawn.touches.wishes,
    finished: drawn.steadied(on_sheet),
  }
}

// A line's stroke never changes, as changes.stet proves, and comparing every point would be slow.
fn Shown.is_up_to_date(self, drawn: Mark, on_sheet: Smoothing) -> Bool {
  @smoothing == drawn.touches.smoothing(on_sheet) and @wishes == drawn.touches.wishes
}

// Only the lines that aren't up to date in `earlier` are steadied again.
pub fn refreshed(earlier: ShownLines, marks: Marks, on_sheet: Smoothing) -> ShownLines {
  var lines = ShownLines()
  for id in marks.keys().sorted() {
    drawn = marks[id]
    lines[id] = match earlier.get(id) {
      some(known) if known.is_up_to_date(drawn, on_sheet) => known
      else => Frozen.of(Shown(drawn, on_sheet))
    }
  }

  lines
}
