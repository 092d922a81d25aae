// What can happen to the lines of a drawing. They come and go whole, and none is ever altered.
import extra/undo
import ./mark { Mark }

// The lines, by their ids.
pub type Marks = Map<Text, Mark>
pub type History = undo.History<Marks>

pub type Change =
  | add(id: Text, drawn: Mark)
  | erase(id: Text)
  | replace_all(Marks)
  | step_back
  | step_forward

// The lines that there should be after this change.
pub fn Change.applied_to(self, marks: Marks, edit history: History) -> Marks {
  claim if self is :add(added, drawn) {
    every id: Text {
      identical(result.get(id), if id == added { some(drawn) } else { marks.get(id) })
    }
  }

  claim if self is :erase(erased) {
    every id: Text {
      if id == erased { not result.has(id) } else { identical(result.get(id), marks.get(id)) }
    }
  }

  claim if self is :replace_all(others) { identical(result, others) }

  var next = copy marks
  match self {
    :add(id, drawn) => next[id] = drawn
    :erase(id) => _ = next.swap_remove(id)
    :replace_all(others) => next = others
    :step_back => history.undo(edit next)
    :step_forward => history.redo(edit next)
  }

  if self is not (:step_back | :step_forward) { history.record(marks) }
  next
}

fn after_each(
  first: Change,
  second: Change,
  third: Change,
  marks: Marks,
  history: History,
) -> [Marks; 3] {
  var steps = copy history
  one = first.applied_to(marks, edit steps)
  two = second.applied_to(one, edit steps)
  [one, two, third.applied_to(two, edit steps)]
}

// Undo brings back exactly the lines that were there, and Redo exactly those that it took away.
pub proof fn undo_and_redo_are_exact(change: Change, marks: Marks, history: History) {
  require history.max_steps >= 1, change is not (:step_back | :step_forward)
  claim if after_each(change, :step_back, :step_forward, marks, history) returns seen {
    identical(seen[1], marks) and identical(seen[2], seen[0])
  }
}

pub data Writes { removed: List<Text> = [], added: Marks = Map() }

// What has to be written, for the saved lines to become the wanted ones.
pub fn writes(saved: Marks, wanted: Marks) -> Writes {
  claim every id: Text {
    result.removed.has(id) == (saved.has(id) and not wanted.has(id))
  }

  // A line that's already saved is never written again, and a new one is written just as it is.
  claim every id: Text {
    if saved.has(id) {
      not result.added.has(id)
    } else {
      identical(result.added.get(id), wanted.get(id))
    }
  }

  var needed = Writes {}
  for id, _ in saved {
    if not wanted.has(id) { needed.removed.push(id) }
  }

  for id, drawn in wanted {
    if not saved.has(id) { needed.added[id] = drawn }
  }

  needed
}
