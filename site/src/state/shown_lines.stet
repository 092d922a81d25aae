// The finished lines that the sheet shows. The ink, the rings, the tally and both tools all get
// them from here.
import ../rules/shown { Shown }
import ./drawing
import ./preferences

// This is `by_id` as it was when the page was last drawn, so that only a line that has changed is
// steadied again.
var earlier = Map<Text, Frozen<Shown>>()

// Each is frozen, so that the page can tell at a glance that it's the same as before.
live by_id = Map.of(drawing.ids, id => (id, up_to_date(id)))

pub fn get(id: Str) -> Frozen<Shown>? { @by_id.get(id) }

// In the order of `drawing.ids`.
pub fn all() -> List<Frozen<Shown>> { @by_id.values() }

fn up_to_date(id: Str) -> Frozen<Shown> {
  drawn = drawing.get(id) else panic("every id has its line")
  if @earlier.get(id) is some(known) and known.is_up_to_date(drawn, preferences.smoothing) {
    return known
  }

  Frozen.of(Shown(drawn, preferences.smoothing))
}

task remember {
  restart on @by_id

  @earlier = @by_id
}
