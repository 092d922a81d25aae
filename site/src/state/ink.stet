// The steadied lines as the sheet has drawn them. A press has to be compared with them all, and
// smoothing them again would be too slow to do at every move.
import ../rules/line { Line }
import ../rules/picking { Shown }
import ./drawing
import ./preferences

var drawn_lines = Map<Text, Line>()

pub fn remember(id: Str, finished: Line) { @drawn_lines[id] = finished }

// In the order of `drawing.ids`.
pub fn shown() -> List<Shown> {
  drawing.ids.map(id => {
    drawn = drawing.get(id) else panic("every id has its line")
    finished = @drawn_lines.get(id) else drawn.steadied(preferences.smoothing)
    Shown { stroke: drawn.stroke, finished }
  })
}

task forget_removed_lines {
  restart on drawing.ids

  @drawn_lines.retain((id, _) => drawing.get(id) is not none)
}
