import json { Json }
import ./geometry { Turn }

const least_size = 0.5
const most_size = 1000.0

pub type WobbleSize = F64 where least_size <= it <= most_size
pub type Degrees = F64 where 0.0 <= it <= 180.0

// What a hand does without meaning to. It shakes by `size` from tip to tip, in whichever direction,
// and that makes turns of up to `degrees`.
pub data Wobble { size: WobbleSize, degrees: Degrees }
pub Wobble is Json

// The same wobble in other units, such as the sheet's in place of the screen's pixels.
pub fn Wobble.scaled(self, factor: F64) -> Wobble {
  Wobble { ..self, size: (@size * factor).clamp(least_size, most_size) }
}

// A turn can be small by its angle or by its depth, and has to be larger than the wobble in both.
pub fn Wobble.is_smaller_than(self, turn: Turn) -> Bool {
  turn.degrees() > @degrees and turn.depth() > @size
}

// How far to look before and after a point, to see which way the hand was going through its wobble.
// The plank's turns and a drawing's are both measured with such arms, within the plank's limits.
pub fn arm_length(wobble_size: F64) -> F64 { 2.0 * wobble_size + 14.0 }
