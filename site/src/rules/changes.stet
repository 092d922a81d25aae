// What can happen to the lines of a drawing. They come and go whole, and no stroke is ever altered.
import extra/undo
import ./mark { Mark, Pen, Touches }
import ./smoothing { Smoothing }

// The lines, by their ids.
pub type Marks = Map<Text, Mark>

// All that the picture is made from. `openings` counts the originals that were opened on the way to
// it, so two versions that are a step apart differ there only if that step was an opening.
pub data Version { marks: Marks, smoothing: Smoothing, openings: Int }

// A drag is one step, which is held back until it ends, since it may end where it began.
// `before_drag` is what Undo would bring back meanwhile.
pub type History { steps: undo.History<Version>, before_drag: Version? = none }

pub fn History.new(max_steps: Size) -> History {
  History { steps: undo.History<Version>.new(max_steps: max_steps) }
}

pub fn History.can_undo(self) -> Bool { @steps.can_undo() or @before_drag is not none }
pub fn History.can_redo(self) -> Bool { @steps.can_redo() and @before_drag is none }

pub fn History.end_drag(edit self) {
  if @before_drag.take() is some(before) { @steps.record(before) }
}

pub type Change =
  | add(id: Text, drawn: Mark)
  | erase(id: Text)
  | touch_up(id: Text, pen: Pen, touches: Touches, is_dragged: Bool)
  | clear
  | open(Marks, Smoothing)
  | step_back
  | step_forward

// The version that there should be after this change.
pub fn Change.applied_to(self, now: Version, edit history: History) -> Version {
  claim if self is :add(added, drawn) {
    every id: Text {
      identical(result.marks.get(id), if id == added { some(drawn) } else { now.marks.get(id) })
    }
  }

  claim if self is :erase(erased) {
    every id: Text {
      identical(result.marks.get(id), if id == erased { none } else { now.marks.get(id) })
    }
  }

  // No other line changes, nor this one's raw points or its wobble.
  claim if self is :touch_up(touched, pen, touches, _) {
    every id: Text {
      if id == touched and now.marks.get(id) is some(before) {
        result.marks.get(id) is some(after)
          and identical(after.stroke, before.stroke)
          and after.pen == pen
          and after.touches == touches
      } else {
        identical(result.marks.get(id), now.marks.get(id))
      }
    }
  }

  claim if self is :clear { result.marks.is_empty() }
  claim if self is (:add(_, _) | :erase(_) | :touch_up(_, _, _, _) | :clear) {
    result.smoothing == now.smoothing
  }

  claim if self is :open(marks, smoothing) {
    identical(result.marks, marks) and result.smoothing == smoothing
  }

  claim if @changes_nothing(now) { identical(history, old history) }

  if @changes_nothing(now) { return now }
  if not @is_dragged() { history.end_drag() }
  var next = copy now
  match self {
    :add(id, drawn) => next.marks[id] = drawn
    :erase(id) => _ = next.marks.swap_remove(id)
    :touch_up(id, pen, touches, _) => next.marks[id] = Mark { ..now.marks[id], pen, touches }
    :clear => next.marks = Marks()
    :open(marks, smoothing) => next = Version { marks, smoothing, openings: now.openings + 1 }
    :step_back => history.steps.undo(edit next)
    :step_forward => history.steps.redo(edit next)
  }

  if next.openings == now.openings { next.smoothing = now.smoothing }
  if @is_dragged() {
    before = history.before_drag.take() else now
    if not @changes_nothing(before) { history.before_drag = before }
  } else if self is not (:step_back | :step_forward) {
    history.steps.record(now)
  }

  next
}

fn Change.is_dragged(self) -> Bool { self is :touch_up(_, _, _, true) }

fn Change.changes_nothing(self, now: Version) -> Bool {
  :touch_up(id, pen, touches, _) = self else return false
  drawn = now.marks.get(id) else return true
  drawn.pen == pen and drawn.touches == touches
}

// The change is made, undone and redone, and the smoothing may be adjusted in between.
fn there_and_back(
  change: Change,
  first: Version,
  history: History,
  at_undo: Smoothing,
  at_redo: Smoothing,
) -> [Version; 3] {
  var steps = copy history
  made = change.applied_to(first, edit steps)
  undone = Change.step_back.applied_to(Version { ..made, smoothing: at_undo }, edit steps)
  redone = Change.step_forward.applied_to(Version { ..undone, smoothing: at_redo }, edit steps)
  [made, undone, redone]
}

// Undo brings back exactly the lines that were there, and Redo exactly those that it took away.
// They do the same for the smoothing if the change was an opening, and otherwise leave it alone.
pub proof fn undo_and_redo_are_exact(
  change: Change,
  first: Version,
  history: History,
  at_undo: Smoothing,
  at_redo: Smoothing,
) {
  require history.steps.max_steps >= 1, change is not (:step_back | :step_forward)
  require not change.changes_nothing(first)
  require history.before_drag is none or not change.is_dragged()
  claim if there_and_back(change, first, history, at_undo, at_redo) returns seen {
    identical(seen[1].marks, first.marks) and identical(seen[2].marks, seen[0].marks)
  }

  claim if there_and_back(change, first, history, at_undo, at_redo) returns seen {
    (seen[1].smoothing, seen[2].smoothing)
      == if change is :open(_, _) { (first.smoothing, at_undo) } else { (at_undo, at_redo) }
  }
}

pub data Writes { removed: List<Text> = [], set: Marks = Map() }

// What has to be written, for the saved lines to become the wanted ones.
pub fn writes(saved: Marks, wanted: Marks) -> Writes {
  claim every id: Text {
    result.removed.has(id) == (saved.has(id) and not wanted.has(id))
  }

  // A new line is written just as it is. One that's already saved is written again only if it has
  // been touched up, and then with the stroke that it had.
  claim every id: Text {
    if saved.get(id) is some(kept) {
      if wanted.get(id) is some(drawn)
          and (drawn.pen != kept.pen or drawn.touches != kept.touches) {
        identical(result.set.get(id), some(Mark { ..drawn, stroke: kept.stroke }))
      } else {
        not result.set.has(id)
      }
    } else {
      identical(result.set.get(id), wanted.get(id))
    }
  }

  var needed = Writes {}
  for id, _ in saved {
    if not wanted.has(id) { needed.removed.push(id) }
  }

  for id, drawn in wanted {
    kept = saved.get(id) else {
      needed.set[id] = drawn
      continue
    }

    if drawn.pen != kept.pen or drawn.touches != kept.touches {
      needed.set[id] = Mark { ..drawn, stroke: kept.stroke }
    }
  }

  needed
}
