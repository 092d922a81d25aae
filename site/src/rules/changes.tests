import ../testing/examples { roof_ramp_and_path }
import ./wheel { Steadiness }

fn three_lines() -> Version {
  var marks = Marks()
  for i, drawn in roof_ramp_and_path() { marks["{i}"] = drawn }
  Version { marks, smoothing: Smoothing {}, openings: 0 }
}

test "a touch-up is one step, and only its line is written again" {
  var history = History(9)
  first = three_lines()
  next = Change.touch_up("1", Pen { ink: :leaf }, Touches {}, false).applied_to(first, edit history)
  expect writes(first.marks, next.marks).set.keys() == ["1"]
  expect Change.step_back.applied_to(next, edit history) == first and not history.can_undo()
}

test "a touch-up that changes nothing, or whose line has gone, isn't a step" {
  var history = History(9)
  change = Change.touch_up(each("1", "gone"), Pen {}, Touches {}, false)
  expect change.applied_to(three_lines(), edit history) == three_lines() and not history.can_undo()
}

fn drag_through(percents: [Steadiness], from: Version, edit history: History) -> Version {
  var now = copy from
  for steadiness in percents {
    now = Change.touch_up("1", Pen {}, Touches { steadiness }, true).applied_to(now, edit history)
  }

  now
}

test "a whole drag is one step, even if Undo comes before its end" (percents: [Steadiness; 5]) {
  var history = History(9)
  dragged = drag_through(percents, three_lines(), edit history)
  if each(true, false) { history.end_drag() }
  expect history.can_undo()
  undone = Change.step_back.applied_to(dragged, edit history)
  expect undone == three_lines() and not history.can_undo()
  expect Change.step_forward.applied_to(undone, edit history) == dragged
}

test "a drag that ends where it began isn't a step, and leaves Redo as it was" {
  var history = History(9)
  at_80 = drag_through([80], three_lines(), edit history)
  erased = Change.erase("0").applied_to(at_80, edit history)
  _ = Change.step_back.applied_to(erased, edit history)
  at_85 = drag_through([85], at_80, edit history)
  expect not history.can_redo()
  back = drag_through([75, 80], at_85, edit history)
  history.end_drag()
  expect Change.step_forward.applied_to(back, edit history) == erased
}
