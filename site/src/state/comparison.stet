// Which of the raw and the steadied lines the sheet shows.
pub table Showing | label: Str {
  steadied        | "Steadied"
  both            | "Both"
  split           | "Split"
  raw             | "Raw"
}

pub var showing = Showing.both

// A split sheet is raw to the left of this, and steadied to the right.
pub var split_percent = 50

pub fn show(chosen: Showing) { @showing = chosen }
pub fn split_at(percent: Int) { @split_percent = percent }
