// The "Touch up" tool. The controls show and change the line that it has chosen, or the sheet's
// settings if there's none.
import ../rules/corners { Cues }
import ../rules/geometry { Point }
import ../rules/mark { Pen, Touches }
import ../rules/wheel { least_steadiness }
import ./drawing
import ./eraser
import ./preferences

pub var is_on = false
pub var chosen_id: Text? = none

pub live chosen = if @chosen_id is some(id) { drawing.get(id) } else { none }
pub live pen = @chosen?.pen else preferences.pen
pub live touches = @chosen?.touches else Touches {}
pub live smoothing = @touches.smoothing(preferences.smoothing)

pub fn toggle() {
  if @is_on { put_away() } else { @is_on = true }
}

pub fn put_away() {
  @is_on = false
  let_go()
}

pub fn choose(id: Str) { @chosen_id = id }
pub fn let_go() { @chosen_id = none }

pub fn press_at(place: Point, units_per_pixel: F64) {
  @chosen_id = eraser.line_at(place, units_per_pixel)
}

pub fn set_pen(wanted: Pen) {
  id = @chosen_id else return preferences.set_pen(wanted)
  drawing.touch_up(id, wanted, @touches)
}

pub fn set_steadiness(percent: Int, is_dragged: Bool = false) {
  steadiness = percent.clamp(least_steadiness, 100)
  id = @chosen_id else return preferences.set_steadiness(steadiness)
  drawing.touch_up(id, @pen, Touches { ..@touches, steadiness }, is_dragged: is_dragged)
}

pub fn set_cues(cues: Cues) {
  id = @chosen_id else return preferences.set_cues(cues)
  drawing.touch_up(id, @pen, Touches { ..@touches, cues })
}

pub fn back_to_automatic() { drawing.touch_up(@chosen_id else return, @pen, Touches {}) }

// A line that comes back by Undo or Redo isn't still chosen.
task let_go_of_removed_line {
  run while @chosen_id is not none and @chosen is none

  let_go()
}

task put_away_when_blank {
  run while drawing.is_blank

  put_away()
}
