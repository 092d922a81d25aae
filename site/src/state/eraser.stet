import ./drawing

pub var is_on = false

pub fn toggle() { @is_on = not @is_on and not drawing.is_blank }
pub fn put_away() { @is_on = false }

task put_away_when_blank {
  run while drawing.is_blank

  put_away()
}
