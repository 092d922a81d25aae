import ./smoothing { Smoothing }
import ./steadying { steady }

test "every part of the garden gets the corners that were meant" {
  smoothing = Smoothing { steadiness: each(25, 50, 100) }
  corners = marks().map(drawn => steady(drawn.stroke, smoothing).corners.size)
  expect corners == [3, 0, 3, 4, 0, 4, 0, 4, 2, 0]
}
