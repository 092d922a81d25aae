import test_tabs { css, wait }
import ../rules/geometry { Point }
import ../testing/drivers {
  drag_through, draw_level, line_count, move_to, open_sheet, open_with, stops, store_roof,
}
import ../testing/hands { mark_of, timed }
import ../testing/path_readers { are_near }

with test_tabs

test "the eraser removes just the line that it's near, draws nothing, and goes with the last line" {
  set_time_limit(3m)
  tab = open_sheet()
  draw_level(tab, 100.0)
  draw_level(tab, 200.0)
  tab.click("Erase")
  drag_through(tab, [Point(700.0, 500.0)])
  expect line_count(tab) == 2
  wait(400ms)
  drag_through(tab, [Point(250.0, 112.0)])
  expect are_near(
    stops(tab, ".steadied-lines .ink"),
    [Point(100.0, 200.0), Point(400.0, 200.0)],
    0.02,
  )
  wait(400ms)
  drag_through(tab, [Point(250.0, 200.0)])
  expect line_count(tab) == 0 and tab.attribute("Erase", "aria-pressed") == "false"
  tab.click("Undo")
  expect line_count(tab) == 1
}

test "the keyboard alone can erase any one line" {
  set_time_limit(3m)
  tab = open_sheet()
  heights = [100.0, 200.0, 300.0]
  for y in heights { draw_level(tab, y) }
  number = each(1..=3)
  tab.press_in("Slate", "e")
  for _ in number..=3 { tab.press("shift+tab") }
  expect tab.is_focused("Erase line {number}")
  tab.press(["enter", "space", "enter"][number - 1])
  expect line_count(tab) == 2
  left = [1, 2].map(n => stops(tab, ".raw-lines path:nth-of-type({n})")[0].y.round())
  expect left == heights.filter(y => y != heights[number - 1])
}

test "a press right on a line erases that line, though a later one runs beside it" {
  set_time_limit(3m)
  tab = open_sheet()
  draw_level(tab, 100.0)
  draw_level(tab, 115.0)
  tab.click("Erase")
  drag_through(tab, [Point(250.0, 100.0)])
  expect stops(tab, ".steadied-lines .ink")[0].y.round() == 115.0
}

test "of lines that run close together, in whatever order, the eraser takes the nearest" {
  set_time_limit(3m)
  tab = open_sheet()
  heights = [110.0, 100.0, 130.0, 120.0]
  for y in heights { draw_level(tab, y) }
  tab.click("Erase")
  for y in [88.0, 104.0, 106.0, 114.0, 116.0, 124.0, 126.0, 142.0] {
    drag_through(tab, [Point(250.0, y)])
    nearest = heights.min_by(height => (height - y).abs())
    left = [1, 2, 3].map(n => stops(tab, ".raw-lines path:nth-of-type({n})")[0].y.round())
    expect line_count(tab) == 3 and left == heights.filter(height => height != nearest)
    tab.press("ctrl+z")
    wait(400ms)
  }
}

test "a press that bounces erases only one of two close lines" {
  set_time_limit(3m)
  tab = open_sheet()
  draw_level(tab, 100.0)
  draw_level(tab, 110.0)
  tab.click("Erase")
  for _ in 0..2 { drag_through(tab, [Point(250.0, 110.0)]) }
  expect line_count(tab) == 1
}

test "however often a press bounces, and however many lines there are, the eraser acts once" {
  set_time_limit(3m)
  tab = open_sheet()
  for y in [100.0, 105.0, 110.0] { draw_level(tab, y) }
  if each(false, true) { tab.click("Click to start, click to stop") }
  tab.click("Erase")
  for left in reverse 0..3 {
    wait(400ms)
    for _ in 0..left + 2 { drag_through(tab, [Point(250.0, 105.0)]) }
    expect line_count(tab) == left and tab.count(css(".draft")) == 0
  }
}

test "holding E down picks the eraser up once" {
  tab = open_sheet()
  store_roof(tab)
  tab.key_down("e")
  for _ in 0..3 {
    tab.key_repeat("e")
    expect tab.attribute("Erase", "aria-pressed") == "true"
  }
}

test "moving the eraser highlights the line that a press would take, and takes none" {
  set_time_limit(3m)
  tab = open_with([100.0, 130.0].map(y => mark_of(timed([Point(100.0, y), Point(400.0, y)]), 10.0)))
  tab.click("Erase")
  for (y, number) in [(110.0, 1), (120.0, 2)] {
    move_to(tab, Point(250.0, y))
    expect tab.attribute(css(".aimed-at"), "aria-label") == "Erase line {number}"
  }

  move_to(tab, Point(250.0, 200.0))
  expect tab.count(css(".aimed-at")) == 0 and line_count(tab) == 2
}
