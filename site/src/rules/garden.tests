import ./line { Smoothing, steady }

test "every part of the garden gets the corners that were meant" {
  corners = marks().map(drawn => steady(drawn.stroke, Smoothing {}).corners.size)
  expect corners == [3, 0, 3, 4, 0, 4, 0, 4, 2, 0]
}
