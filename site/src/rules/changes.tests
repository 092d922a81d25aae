import ../helpers { roof_ramp_and_path }

fn three_lines() -> Version {
  var marks = Marks()
  for i, drawn in roof_ramp_and_path() { marks["{i}"] = drawn }
  Version { marks, smoothing: Smoothing {}, openings: 0 }
}

test "a touch-up is one step, and only its line is written again" {
  var history = History.new()
  first = three_lines()
  next = Change.touch_up("1", Pen { ink: :leaf }, Touches {}).applied_to(first, edit history)
  expect writes(first.marks, next.marks).set.keys() == ["1"]
  expect Change.step_back.applied_to(next, edit history) == first and not history.can_undo()
}

test "a touch-up that changes nothing, or whose line has gone, isn't a step" {
  var history = History.new()
  change = Change.touch_up(each("1", "gone"), Pen {}, Touches {})
  expect change.applied_to(three_lines(), edit history) == three_lines() and not history.can_undo()
}
