// The "Touch up" tool. The controls show and change the line that it has chosen, or the sheet's
// settings if there's none.
import ../rules/geometry { Point }
import ../rules/mark { Pen }
import ./drawing
import ./eraser
import ./preferences

pub var is_on = false
pub var chosen_id: Text? = none

pub live chosen = if @chosen_id is some(id) { drawing.get(id) } else { none }
pub live pen = @chosen?.pen else preferences.pen

pub fn toggle() {
  if @is_on { put_away() } else { @is_on = true }
}

pub fn put_away() {
  @is_on = false
  let_go()
}

pub fn choose(id: Str) { @chosen_id = id }
pub fn let_go() { @chosen_id = none }

pub fn press_at(place: Point, units_per_pixel: F64) {
  @chosen_id = eraser.line_at(place, units_per_pixel)
}

pub fn set_pen(wanted: Pen) {
  (some(id), some(drawn)) = (@chosen_id, @chosen) else return preferences.set_pen(wanted)
  drawing.touch_up(id, wanted, drawn.touches)
}

// A line that comes back by Undo or Redo isn't still chosen.
task let_go_of_removed_line {
  run while @chosen_id is not none and @chosen is none

  let_go()
}

task put_away_when_blank {
  run while drawing.is_blank

  put_away()
}
