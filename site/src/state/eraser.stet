import ../rules/geometry { Point }
import ../rules/picking
import ./comparison
import ./drawing
import ./shown_lines

// This is much wider than a line, so that a shaky hand can hit one.
pub const reach_pixels = 18.0

pub var is_on = false

// The id of the line that a press would erase.
pub var aimed_at: Text? = none

pub fn toggle() { @is_on = not @is_on and not drawing.is_blank }
pub fn put_away() { @is_on = false }

// The id of the line that a press there is on.
pub fn line_at(place: Point, units_per_pixel: F64) -> Text? {
  picked =
    picking.nearest(shown_lines.all(), place, reach_pixels * units_per_pixel, comparison.split_x)
  picked.map(index => drawing.ids[index])
}

pub fn aim(place: Point, units_per_pixel: F64) { @aimed_at = line_at(place, units_per_pixel) }

pub fn erase_at(place: Point, units_per_pixel: F64) {
  aim(place, units_per_pixel)
  if @aimed_at.take() is some(id) { drawing.erase(id) }
}

task put_away_when_blank {
  run while drawing.is_blank

  put_away()
}
