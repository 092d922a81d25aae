// The finished lines that the sheet shows. The ink, the rings, the tally and both tools all get
// them from here.
import ../rules/shown { Shown, ShownLines }
import ./preferences
import ./stored_lines

// This is `by_id` as it was when the page was last drawn, so that only a line that has changed is
// steadied again.
var earlier = ShownLines()

// These are in the order of `drawing.ids`.
pub live by_id = shown.refreshed(@earlier, stored_lines.all, preferences.smoothing)

pub fn get(id: Str) -> Frozen<Shown>? { @by_id.get(id) }

task remember {
  restart on @by_id

  @earlier = @by_id
}
