// The "Touch up" tool. The controls show and change the line that it has chosen, or the sheet's
// settings if there's none.
import widgets/toasts
import ../rules/geometry { Point }
import ../rules/mark { Pen, Touches }
import ../rules/smoothing { CornerMode }
import ../rules/wheel { least_steadiness }
import ../rules/wishing
import ./drawing
import ./preferences
import ./shown_lines
import ./tools { Spot }

pub var chosen_id: Text? = none

live chosen = if @chosen_id is some(id) { drawing.get(id) } else { none }
pub live pen = @chosen?.pen else preferences.pen
pub live touches = @chosen?.touches else Touches {}
pub live smoothing = @touches.smoothing(preferences.smoothing)
pub live shown = if @chosen_id is some(id) { shown_lines.get(id) } else { none }

pub fn choose(id: Str) { @chosen_id = id }
pub fn let_go() { @chosen_id = none }

pub fn press_at(spot: Spot) {
  (place, reach) = (spot.place, spot.reach())
  if @shown is some(shown)
      and wishing.nearest(shown.finished.corners, place, reach) is some(corner) {
    return round_off(corner.station)
  }

  pressed = tools.line_at(spot)
  if pressed is not none and pressed == @chosen_id { return ask_for_corner(place, reach) }
  @chosen_id = pressed
}

fn ask_for_corner(place: Point, reach: F64) {
  drawn = @chosen else return
  turn = wishing.turn_near(drawn, place, reach)
  if (turn is none or turn.map(at => has_corner_at(at)) == true)
      and wishing.is_near_closing(drawn, place) {
    return tell("The place where a shape closes can’t be touched up.")
  }

  station = turn else return tell("No corner there: that turn is within this line’s wobble.")
  if has_corner_at(station) { return }
  var wanted = copy @touches
  wanted.wishes[station] = :corner
  set_touches(wanted)
  if not has_corner_at(station) {
    tell("That corner is noted, but for now its ink would turn by less than your wobble.")
  }
}

// Each message takes the last one's place, since a pile of them would cover the controls.
action tell(message: Text) {
  restart if running

  _ = await toasts.show_with_button(message, "OK", kind: :warning, duration: 5s)
}

fn has_corner_at(station: Int) -> Bool { @shown?.finished.has_corner_at(station) == true }

pub fn round_off(station: Int) {
  set_touches(wishing.round_off(@chosen else return, preferences.smoothing, station).touches)
}

pub fn set_pen(wanted: Pen) {
  id = @chosen_id else return preferences.set_pen(wanted)
  drawing.touch_up(id, wanted, @touches)
}

pub fn set_steadiness(percent: Int, is_dragged: Bool = false) {
  steadiness = percent.clamp(least_steadiness, 100)
  if @chosen_id is none { return preferences.set_steadiness(steadiness) }
  set_touches(Touches { ..@touches, steadiness }, is_dragged: is_dragged)
}

pub fn set_corner_mode(corner_mode: CornerMode) {
  if @chosen_id is none { return preferences.set_corner_mode(corner_mode) }
  set_touches(Touches { ..@touches, corner_mode })
}

pub fn back_to_automatic() { set_touches(Touches {}) }

fn set_touches(wanted: Touches, is_dragged: Bool = false) {
  drawing.touch_up(@chosen_id else return, @pen, wanted, is_dragged: is_dragged)
}

// A line isn't still chosen when the tool is picked up again, or when Undo or Redo brings it back.
task let_go_with_tool_or_line {
  run while @chosen_id is not none and (tools.held != :touch_up or @chosen is none)

  let_go()
}
