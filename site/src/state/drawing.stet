// The lines on the sheet, the ways to change them, and their history.
import browser
import page
import storage
import ../rules/changes { Change, History, Marks, Version }
import ../rules/drawing_file { Original }
import ../rules/handover { Handover }
import ../rules/mark { Mark, Pen, Touches }
import ./preferences
import ./stored_lines

const undo_steps = 200

var history = History(undo_steps)
var openings = 0
var has_taken_over = false

// These are finished, but can't be numbered until the others have been read.
var waiting = Marks()

// Unlike the lines, this is stored at once.
live note =
  storage.slot("handover", Handover {}, shows_notice: false, on.outside_change: take_over())

// These are in the order that the lines were drawn.
pub live ids = stored_lines.all.keys().sorted()
pub live is_blank = @ids.is_empty()
pub live is_loading = stored_lines.is_loading or not @has_taken_over
pub live can_undo = @history.can_undo()
pub live can_redo = @history.can_redo()

// A claim can ask what this returned, which it can't of `is_blank`.
pub fn has_lines() -> Bool { not @is_blank }

pub fn get(id: Str) -> Mark? { stored_lines.all.get(id) }

pub fn marks() -> List<Mark> { @ids.map(id => get(id) else panic("every id has its line")) }

pub action add(drawn: Mark) {
  overlap if running

  @waiting[page.uuid()] = drawn
  await until not @is_loading
  for suffix, next in replace(edit @waiting, Marks()) {
    make(:add(id_after(stored_lines.all, suffix), next))
  }
}

pub fn erase(id: Str) { make(:erase(id)) }
pub fn clear() { make(:clear) }

// Touch-ups that are dragged make one step between them, until `end_drag` or another change.
pub fn touch_up(id: Str, pen: Pen, touches: Touches, is_dragged: Bool = false) {
  make(:touch_up(id, pen, touches, is_dragged))
}

pub fn end_drag() { @history.end_drag() }

pub fn open(original: Original) {
  var next = Marks()
  for number, drawn in original.marks { next[new_id(number, page.uuid())] = drawn }
  make(:open(next, original.smoothing))
}

pub fn step_back() { make(:step_back) }
pub fn step_forward() { make(:step_forward) }

// Undo would erase another tab's work, so a change from there ends the history.
pub fn forget_history() { @history = History(undo_steps) }

// Every new change to the lines goes through here.
fn make(change: Change) {
  // Until the saved lines have been read, the history would take the sheet for a blank one.
  if @is_loading { panic("a change has to wait for the saved lines") }

  now = Version { marks: stored_lines.all, smoothing: preferences.smoothing, openings: @openings }
  next = change.applied_to(now, edit @history)
  @openings = next.openings
  if next.smoothing != now.smoothing { preferences.set_smoothing(next.smoothing) }
  stored_lines.write(next.marks)
}

fn hand_over() {
  unstored = Handover { changed: stored_lines.unstored(), waiting: replace(edit @waiting, Marks()) }
  if not unstored.is_empty() { @note.change(it => it.add(unstored)) }
}

// The note is used up, so that it can't undo a later change. If this page goes before that's all
// stored, it leaves another.
fn take_over() {
  if stored_lines.is_loading or @note.value.is_empty() { return }
  left = @note.change(it => replace(edit it, Handover {}))
  var marks = left.applied_to(stored_lines.all)
  for suffix, drawn in left.waiting {
    id = id_after(marks, suffix)
    marks[id] = drawn
  }

  stored_lines.write(marks)
  forget_history()
}

task take_over_once_loaded {
  await until not stored_lines.is_loading
  take_over()
  @has_taken_over = true
}

// The Back button can bring this very page back.
task hand_over_on_leaving {
  window.on_pagehide(_ => hand_over())
  window.on_pageshow(_ => take_over())
}

fn id_after(marks: Marks, suffix: Str) -> Text {
  new_id(((marks.keys().max() else "").cut('-').0.to_int() else 0) + 1, suffix)
}

// The number puts the lines in order, and the rest keeps two tabs from choosing the same id.
fn new_id(number: Int, suffix: Str) -> Text { "{number.zero_pad(9)}-{suffix}" }
