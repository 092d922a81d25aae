// The two settings that reshape a line.
import json { Json }
import ./wheel { Steadiness }

// The Corners control, which says where the pen makes corners by itself. It's saved as "cues".
pub table CornerMode | label: Str            | has_pauses: Bool | has_turns: Bool {
  pauses_and_turns   | "At pauses and turns" | true             | true
  pauses             | "Only at pauses"      | true             | false
  nothing            | "None, only curves"   | false            | false
}

pub data Smoothing { steadiness: Steadiness = 50, corner_mode: CornerMode = :pauses_and_turns }

// A file or a browser may still have a steadiness that's no longer offered.
type SavedSteadiness = Int where 0 <= it <= 100

pub data SavedSmoothing {
  steadiness: SavedSteadiness = 50,
  corner_mode: CornerMode = :pauses_and_turns,
}

pub SavedSmoothing is Json { corner_mode as "cues" }

pub Smoothing is StandIn {
  fn stand_in(self) -> SavedSmoothing {
    SavedSmoothing { steadiness: @steadiness, corner_mode: @corner_mode }
  }

  fn from_stand_in(take saved: SavedSmoothing) -> Smoothing? {
    Smoothing {
      steadiness: max(saved.steadiness, wheel.least_steadiness),
      corner_mode: saved.corner_mode,
    }
  }
}
