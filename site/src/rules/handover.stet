// Storing a line takes a moment, which a page that's leaving doesn't have. So it leaves a note of
// what may not be stored yet, for the next page to finish.
import json { Json }
import ./changes { Marks }
import ./mark { Mark }

// In `changed`, none stands for a line that was removed. The `waiting` lines were drawn before the
// others had been read, so their ids have no numbers yet.
pub data Handover { changed: Map<Text, Mark?> = Map(), waiting: Marks = Map() }
pub Handover is Json

pub fn Handover.is_empty(self) -> Bool { @changed.is_empty() and @waiting.is_empty() }

pub fn Handover.add(edit self, later: Handover) {
  for id, drawn in later.changed { @changed[id] = drawn }
  for id, drawn in later.waiting { @waiting[id] = drawn }
}

pub fn Handover.applied_to(self, stored: Marks) -> Marks {
  // It's the same whether or not the change had been stored after all, so no line comes back twice.
  claim every id: Text {
    identical(result.get(id), if @changed.get(id) is some(noted) { noted } else { stored.get(id) })
  }

  var marks = copy stored
  for id, noted in @changed {
    if noted is some(drawn) { marks[id] = drawn } else { _ = marks.swap_remove(id) }
  }

  marks
}
