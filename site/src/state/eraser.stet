import ./drawing
import ./tools { Spot }

// The id of the line that a press would erase.
pub var aimed_at: Text? = none

pub fn aim(spot: Spot) { @aimed_at = tools.line_at(spot) }

pub fn press_at(spot: Spot) {
  aim(spot)
  if @aimed_at.take() is some(id) { drawing.erase(id) }
}
