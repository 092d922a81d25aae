// The lines on the sheet, the ways to change them, and their history.
import page
import ../rules/changes { Change, History, Marks, Version }
import ../rules/drawing_file { Original }
import ../rules/mark { Mark, Pen, Touches }
import ./preferences
import ./stored_lines

const undo_steps = 200

var history = History(undo_steps)
var openings = 0

// These are in the order that the lines were drawn.
pub live ids = stored_lines.all.keys().sorted()
pub live latest = if @ids.last() is some(id) { get(id) } else { none }
pub live is_blank = @ids.is_empty()
pub live is_loading = stored_lines.is_loading
pub live can_undo = @history.can_undo()
pub live can_redo = @history.can_redo()

// A claim can ask what this returned, which it can't of `is_blank`.
pub fn has_lines() -> Bool { not @is_blank }

pub fn get(id: Str) -> Mark? { stored_lines.all.get(id) }

pub fn marks() -> List<Mark> { @ids.map(id => get(id) else panic("every id has its line")) }

pub action add(drawn: Mark) {
  queue if running

  await until not @is_loading
  number = (@ids.last() else "").cut('-').0.to_int() else 0
  make(:add(new_id(number + 1), drawn))
}

pub fn erase(id: Str) { make(:erase(id)) }
pub fn clear() { make(:clear) }

// Touch-ups that are dragged make one step between them, until `end_drag` or another change.
pub fn touch_up(id: Str, pen: Pen, touches: Touches, is_dragged: Bool = false) {
  make(:touch_up(id, pen, touches, is_dragged))
}

pub fn end_drag() { @history.end_drag() }

pub fn open(original: Original) {
  var next = Marks()
  for number, drawn in original.marks { next[new_id(number)] = drawn }
  make(:open(next, original.smoothing))
}

pub fn step_back() { make(:step_back) }
pub fn step_forward() { make(:step_forward) }

// Undo would erase another tab's work, so a change from there ends the history.
pub fn forget_history() { @history = History(undo_steps) }

// Every change to the lines goes through here.
fn make(change: Change) {
  // Until the saved lines have been read, the history would take the sheet for a blank one.
  if @is_loading { panic("a change has to wait for the saved lines") }

  now = Version { marks: stored_lines.all, smoothing: preferences.smoothing, openings: @openings }
  next = change.applied_to(now, edit @history)
  @openings = next.openings
  if next.smoothing != now.smoothing { preferences.set_smoothing(next.smoothing) }
  stored_lines.write(next.marks)
}

// The number puts the lines in order, and the rest keeps two tabs from choosing the same id.
fn new_id(number: Int) -> Text { "{number.zero_pad(9)}-{page.uuid()}" }
