import json { Json }
import ./line { Line }
import ./smoothing { CornerMode, Smoothing }
import ./steadying
import ./stroke { Stroke }
import ./wheel { Steadiness }
import ./wishes { Wishes }

pub table Ink | label: Str | color: Literal {
  slate       | "Slate"    | "#26332c"
  leaf        | "Leaf"     | "#3d8a4b"
  brook       | "Brook"    | "#2a6fb0"
  plum        | "Plum"     | "#8a3f8f"
  poppy       | "Poppy"    | "#c22f3c"
  marigold    | "Marigold" | "#d98a0b"
}

pub Ink is Json

pub table Nib | label: Str | width: Int {
  fine        | "Fine"     | 3
  medium      | "Medium"   | 5
  bold        | "Bold"     | 10
}

pub Nib is Json

pub data Pen { ink: Ink = :slate, nib: Nib = :medium }
pub Pen is Json

// What's been set for one line by hand. Where a setting is none, the line follows the sheet's.
pub data Touches {
  steadiness: Steadiness? = none,
  corner_mode: CornerMode? = none,
  wishes: Wishes = Map(),
}

pub Touches is Json { corner_mode as "cues" }

pub fn Touches.smoothing(self, on_sheet: Smoothing) -> Smoothing {
  Smoothing {
    steadiness: @steadiness else on_sheet.steadiness,
    corner_mode: @corner_mode else on_sheet.corner_mode,
  }
}

// One line of a drawing, as it's kept. The steadied line is never stored, but always worked out
// from this. The stroke is frozen, so that copies of the drawing share it and can't change it.
pub data Mark { stroke: Frozen<Stroke>, pen: Pen, touches: Touches = Touches {} }
pub Mark is Json

pub fn Mark.steadied(self, on_sheet: Smoothing) -> Line {
  claim every corner in result.corners { @touches.wishes.get(corner.station) != some(:curve) }

  steadying.steady(@stroke, @touches.smoothing(on_sheet), wishes: @touches.wishes)
}

// The browser keeps a line as JSON, and a reload reads that back with every point as it was.
pub proof fn reads_back(drawn: Mark) {
  claim identical(json.try_decode<Mark>(json.encode(drawn)), some(drawn))

  proof maps_go_by_entries()
}
