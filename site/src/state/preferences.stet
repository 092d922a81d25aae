import json { Json }
import storage
import ../rules/smoothing { CornerMode, Smoothing }
import ../rules/mark { Pen }
import ../rules/wheel { Steadiness }
import ../rules/wobble { Wobble }

// This stands in until the plank has been traced.
const typical_wobble = Wobble { size: 8.0, degrees: 20.0 }

// A hand wobbles on the screen and not on the sheet, so `measured` is in the screen's pixels.
data Preferences {
  measured: Wobble? = none,
  pen: Pen = Pen {},
  smoothing: Smoothing = Smoothing {},
  latches: Bool = false,
}

Preferences is Json

live saved = storage.slot("preferences", Preferences {})

pub live is_measured = @saved.value.measured is not none
pub live hand_wobble = @saved.value.measured else typical_wobble
pub live pen = @saved.value.pen
pub live latches = @saved.value.latches
pub live smoothing = @saved.value.smoothing

pub fn set_wobble(measured: Wobble) { @saved.change(it => it.measured = measured) }
pub fn set_pen(chosen: Pen) { @saved.change(it => it.pen = chosen) }
pub fn set_latches(is_on: Bool) { @saved.change(it => it.latches = is_on) }
pub fn set_smoothing(chosen: Smoothing) { @saved.change(it => it.smoothing = chosen) }

pub fn set_corner_mode(corner_mode: CornerMode) {
  @saved.change(it => it.smoothing.corner_mode = corner_mode)
}

pub fn set_steadiness(percent: Steadiness) {
  @saved.change(it => it.smoothing.steadiness = percent)
}
