// Which tool is in hand, and how the eraser and "Touch up" find the line that a press is on.
import ../rules/geometry { Point }
import ../rules/picking
import ./comparison
import ./drawing
import ./shown_lines

pub type Tool = pen | eraser | touch_up

// This is much wider than a line, so that a shaky hand can hit one.
pub const reach_pixels = 18.0

// A place on the sheet, and how large the screen's pixels are there.
pub data Spot { place: Point, units_per_pixel: F64 }

pub var held = Tool.pen

pub fn toggle(tool: Tool) {
  @held = if @held == tool { :pen } else { tool }
}

pub fn put_away(tool: Tool) {
  if @held == tool { @held = :pen }
}

// How near a press has to be, in the sheet's units.
pub fn Spot.reach(self) -> F64 { reach_pixels * @units_per_pixel }

// The id of the line that a press there is on.
pub fn line_at(spot: Spot) -> Text? {
  picked = picking.nearest(shown_lines.by_id.values(), spot.place, spot.reach(), comparison.split_x)
  picked.map(index => drawing.ids[index])
}

task take_pen_when_blank {
  run while drawing.is_blank

  @held = :pen
}
