// The lines on the sheet. They're kept in the browser, and are the same in every tab.
import page
import storage
import extra/undo
import ../rules/mark { Mark }

const undo_steps = 200

var history = undo.History<Map<Text, Mark>>.new(max_steps: undo_steps)

// Undo would erase another tab's work, so a change from there ends the history.
live saved = storage.records<Mark>("marks", on.outside_change: @history.clear())

// These are in the order that the lines were drawn.
pub live ids = @saved.all.keys().sorted()
pub live latest = if @ids.last() is some(id) { get(id) } else { none }
pub live is_blank = @ids.is_empty()
pub live is_loading = @saved.is_loading
pub live can_undo = @history.can_undo()
pub live can_redo = @history.can_redo()

pub fn get(id: Str) -> Mark? { @saved.all.get(id) }

pub fn add(drawn: Mark) {
  number = (@ids.last() else "").cut('-').0.to_int() else 0
  @history.record(@saved.all)
  @saved.set(new_id(number + 1), drawn)
}

pub fn erase(id: Str) {
  @history.record(@saved.all)
  @saved.remove(id)
}

pub fn replace_with(marks: [Mark]) {
  var next = Map<Text, Mark>()
  for number, drawn in marks { next[new_id(number)] = drawn }
  @history.record(@saved.all)
  save(next)
}

pub fn step_back() {
  var marks = copy @saved.all
  if @history.undo(edit marks) { save(marks) }
}

pub fn step_forward() {
  var marks = copy @saved.all
  if @history.redo(edit marks) { save(marks) }
}

// Lines come and go whole. One that's already saved is never written again.
fn save(marks: Map<Text, Mark>) {
  for id in @saved.all.keys() {
    if not marks.has(id) { @saved.remove(id) }
  }

  for id, drawn in marks {
    if not @saved.all.has(id) { @saved.set(id, drawn) }
  }
}

// The number puts the lines in order, and the rest keeps two tabs from choosing the same id.
fn new_id(number: Int) -> Text { "{number.zero_pad(9)}-{page.uuid()}" }
