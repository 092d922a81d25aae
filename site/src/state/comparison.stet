// Which of the raw and the steadied lines the sheet shows.
import ../rules/sheet

pub table Showing | label: Str {
  steadied        | "Steadied"
  both            | "Both"
  split           | "Split"
  raw             | "Raw"
}

pub var showing = Showing.both

// A split sheet is raw to the left of this, and steadied to the right.
pub var split_percent = 50

// The same in the sheet's units, for any view. Under the steadied lines, the raw ones aren't ink.
pub live split_x = match @showing {
  :steadied | :both => -F64.infinity()
  :split => sheet.width * F64(@split_percent) / 100.0
  :raw => F64.infinity()
}

pub fn show(chosen: Showing) { @showing = chosen }
pub fn split_at(percent: Int) { @split_percent = percent }
