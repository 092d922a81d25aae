const usual = Wobble { size: 8.0, degrees: 20.0 }

expect Sample(Point(1.234, -5.678), 16.6) == Sample { x: 1.23, y: -5.68, ms: 17 }

test "a stroke keeps every point in order, even a repeated one" (
  first: Sample,
  rest: List<Sample>,
) {
  var stroke = Stroke(first, usual)
  stroke.record(first)
  for sample in rest { stroke.record(sample) }
  expect stroke.samples[..2] == [first, first] and stroke.samples[2..] == rest
}

test "a stroke that's saved reads back the same" (stroke: Stroke) {
  expect json.try_decode<Stroke>(json.encode(stroke)) == stroke
}

test "a stroke with no points can't be read" {
  expect json.try_decode<Stroke>(`{"samples":[],"wobble":{"size":8,"degrees":20}}`) is none
}

expect json.try_decode<Sample>(`{"x":20000,"y":0,"ms":0}`) is not none
expect json.try_decode<Sample>(`{"x":20001,"y":0,"ms":0}`) is none
