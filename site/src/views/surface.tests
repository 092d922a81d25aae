import test_tabs { BrowserTab, css, role, wait }
import ../testing/drivers { drag_through, draw_level, line_count, move_to, open_sheet, stops }
import ../testing/path_readers { are_near }

with test_tabs

const ink = ".steadied-lines .ink"

test "the ink trails the hand, catches up at a rest, and is left with a corner there" {
  set_time_limit(3m)
  tab = open_sheet()
  (start, corner, end) = (Point(100.0, 100.0), Point(400.0, 100.0), Point(400.0, 400.0))
  move_to(tab, start)
  tab.pointer_down()
  for point in [Point(200.0, 102.0), Point(300.0, 98.0), corner] { move_to(tab, point) }
  expect stops(tab, ".draft .ink").all(point => point.x < 370.0)
  expect tab.count(css(".set-down")) == 0

  wait(800ms)
  expect tab.count(css(".set-down")) == 1
  expect stops(tab, ".draft .ink").any(point => point.distance_to(corner) < 4.0)

  for point in [Point(402.0, 200.0), Point(398.0, 300.0), end] { move_to(tab, point) }
  tab.pointer_up()
  expect tab.count(css(".draft")) == 0
  found = stops(tab, ink)
  expect are_near(found, [start, corner, end], 3.0)
  expect are_near([found[0], found[2]], [start, end], 0.02)
}

test "a click makes a dot, and moving without a press makes nothing" {
  tab = open_sheet()
  move_to(tab, Point(50.0, 50.0))
  expect line_count(tab) == 0 and tab.is_visible("Draw anything")
  drag_through(tab, [Point(300.0, 200.0)])
  move_to(tab, Point(500.0, 50.0))
  expect are_near(stops(tab, ink), [Point(300.0, 200.0), Point(300.0, 200.0)], 0.02)
  expect not tab.is_visible("Draw anything")
}

test "a line that leaves the sheet ends where the hand let go" {
  tab = open_sheet()
  ends = [Point(800.0, 200.0), Point(1100.0, 200.0)]
  drag_through(tab, ends)
  expect are_near(stops(tab, ink), ends, 0.02)
}

test "a second finger is ignored, and an interrupted line is kept" {
  set_time_limit(3m)
  tab = open_sheet()
  tab.finger_down(css(".surface"), 100.0, 100.0)
  tab.finger_down(css(".surface"), 600.0, 500.0, finger: 2)
  tab.finger_move(css(".surface"), 700.0, 400.0, finger: 2)
  tab.finger_up(finger: 2)
  tab.finger_move(css(".surface"), 400.0, 100.0)
  tab.cancel_touch()
  expect are_near(stops(tab, ink), [Point(100.0, 100.0), Point(400.0, 100.0)], 0.02)
}

test "each line keeps its own pen and its place in the pile, after a reload too" {
  set_time_limit(3m)
  tab = open_sheet()
  draw_level(tab, 100.0)
  tab.click("Poppy")
  tab.click("Bold")
  draw_level(tab, 200.0)
  tab.reload()
  (first, last) = (css("{ink}:first-of-type"), css("{ink}:last-of-type"))
  expect tab.attribute(first, "stroke") == "#26332c" and tab.attribute(first, "stroke-width") == "5"
  expect tab.attribute(last, "stroke") == "#c22f3c" and tab.attribute(last, "stroke-width") == "10"
}

test "Escape drops the line that's being drawn, and the next one is unharmed" {
  tab = open_sheet()
  move_to(tab, Point(50.0, 50.0))
  tab.pointer_down()
  tab.press("escape")
  move_to(tab, Point(300.0, 50.0))
  tab.pointer_up()
  expect line_count(tab) == 0
  draw_level(tab, 200.0)
  expect are_near(stops(tab, ink), [Point(100.0, 200.0), Point(400.0, 200.0)], 0.02)
}

test "with the switch on, a line runs from one click to the next, even if the clicks bounce" {
  set_time_limit(3m)
  tab = open_sheet()
  tab.click("Click to start, click to stop")
  (start, end) = (Point(100.0, 100.0), Point(400.0, 100.0))
  for _ in 0..2 { drag_through(tab, [start]) }
  wait(400ms)
  expect line_count(tab) == 0 and tab.count(css(".draft")) == 1
  for _ in 0..2 { drag_through(tab, [end]) }
  expect tab.count(css(".draft")) == 0 and are_near(stops(tab, ink), [start, end], 0.02)

  // A finger can't hover, so it still draws only while it's down.
  tab.tap(css(".surface"))
  expect line_count(tab) == 2
}

test "a line that's waiting for its second click can be ended after picking up the eraser" {
  set_time_limit(3m)
  tab = open_sheet()
  draw_level(tab, 500.0)
  tab.click("Click to start, click to stop")
  wait(400ms)
  drag_through(tab, [Point(100.0, 100.0)])
  tab.press("e")
  wait(400ms)
  drag_through(tab, [Point(400.0, 100.0)])
  expect line_count(tab) == 2 and tab.count(css(".draft")) == 0
}

test "with the least steadiness, the ink trails the hand by a fifth of the longest handle" {
  tab = open_sheet()
  tab.type("Steadiness", "20")
  move_to(tab, Point(100.0, 100.0))
  tab.pointer_down()
  move_to(tab, Point(400.0, 100.0))
  guessed_wobble = 8.0 * sheet.width / tab.bounding_box(css(".surface")).width
  handle = (56.0 + 2.0 * guessed_wobble) / 5.0
  expect stops(tab, ".draft .ink").any(point => point.x.is_near(400.0 - handle, 0.02))
}

test "leaving the window ends a line as far as it had got, whether it's held or latched" {
  set_time_limit(3m)
  tab = open_sheet()
  (start, left_at) = (Point(100.0, 100.0), Point(400.0, 100.0))
  is_latched = each(false, true)
  if is_latched { tab.click("Click to start, click to stop") }
  move_to(tab, start)
  tab.pointer_down()
  if is_latched { tab.pointer_up() }
  move_to(tab, left_at)
  expect tab.count(css(".draft")) == 1

  tab.hide()
  tab.show()
  expect tab.count(css(".draft")) == 0
  move_to(tab, Point(700.0, 500.0))
  if not is_latched { tab.pointer_up() }
  expect line_count(tab) == 1 and are_near(stops(tab, ink), [start, left_at], 0.02)
}

const middle = Point(500.0, 320.0)
const latest_ink = ink + ":last-of-type"

// The page hears a press in the middle of the sheet, but the button stays as it was.
fn press_unpaired(tab: BrowserTab) { tab.fire_event(css(".surface"), "pointerdown") }

test "a press after a lost release keeps the line so far, and begins another" {
  set_time_limit(3m)
  tab = open_sheet()
  (start, end) = (Point(100.0, 320.0), Point(500.0, 600.0))
  move_to(tab, start)
  tab.pointer_down()
  move_to(tab, middle)
  press_unpaired(tab)
  expect are_near(stops(tab, ink), [start, middle], 0.02)
  move_to(tab, end)
  tab.pointer_up()
  expect line_count(tab) == 2 and are_near(stops(tab, latest_ink), [middle, end], 0.02)
}

test "after a lost release, the line doesn't follow a hand that's only hovering" {
  set_time_limit(3m)
  tab = open_sheet()
  draw_level(tab, 100.0)
  press_unpaired(tab)
  expect tab.count(css(".draft")) == 1
  move_to(tab, Point(800.0, 500.0))
  expect tab.count(css(".draft")) == 0
  expect line_count(tab) == 2 and are_near(stops(tab, latest_ink), [middle, middle], 0.02)
}

test "every move is kept as a raw point, even one too small to move the wheel" {
  set_time_limit(3m)
  tab = open_sheet()
  moves = [
    Point(100.0, 100.0), Point(102.0, 99.0), Point(100.0, 100.0), Point(400.0, 100.0),
    Point(399.0, 102.0),
  ]
  drag_through(tab, moves)

  // The release is a point too.
  expect are_near(stops(tab, ".raw-lines path")[1..], moves + [moves[4]], 0.02)
}

const latched_ends = [Point(100.0, 100.0), Point(400.0, 100.0)]

// Its line is waiting for the second click.
fn open_latched() -> BrowserTab {
  tab = open_sheet()
  tab.click("Click to start, click to stop")
  drag_through(tab, [latched_ends[0]])
  move_to(tab, latched_ends[1])
  wait(400ms)
  tab
}

test "a line that's waiting for its second click outlasts a visit to the plank" {
  set_time_limit(3m)
  tab = open_latched()
  tab.press_in("Back to the plank", "enter")
  tab.click("Skip for now")
  expect line_count(tab) == 1 and are_near(stops(tab, ink), latched_ends, 0.02)
}

test "whichever of the panel's buttons is pressed, an unfinished line is kept first" {
  set_time_limit(3m)
  tab = open_latched()
  buttons = tab.texts(css(".panel button")).filter(label => not label.is_blank())
  expect buttons.has("Back to the plank") and buttons.has("Save picture")
  for done, label in buttons {
    tab.press_in(role(:button, label), "enter")
    if label == "Back to the plank" { tab.press_in("Skip for now", "enter") }
    if label == "Save picture" {
      expect tab.downloads()[0].text().lines().count(text => text.starts_with("<path")) == done + 1
    }

    tab.press_in("Both", "enter")
    expect line_count(tab) == done + 1
    wait(400ms)
    drag_through(tab, [middle])
  }
}

test "a reload with an unfinished line asks first, and keeps the line" {
  set_time_limit(3m)
  tab = open_latched()
  tab.reload()
  expect tab.browser_messages() == ["Leave site?"]
  expect line_count(tab) == 1 and are_near(stops(tab, ink), latched_ends, 0.02)
}

// Moves the pointer to the middle of something else, and gives that place in the sheet's units.
fn move_off_sheet(tab: BrowserTab, selector: Str) -> Point {
  (paper, other) = (tab.bounding_box(css(".surface")), tab.bounding_box(css(selector)))
  inset = Point(other.width, other.height) / 2.0
  tab.point_at(css(selector), inset.x, inset.y)
  (Point(other.x - paper.x, other.y - paper.y) + inset) * (sheet.width / paper.width)
}

test "a line that's waiting for its second click follows the hand off the sheet and back" {
  set_time_limit(3m)
  tab = open_latched()
  outside = move_off_sheet(tab, "output")
  drag_through(tab, [middle])
  expect stops(tab, ".raw-lines path").any(point => point.distance_to(outside) < 0.02)
}

test "held or latched, a line has each move beyond the sheet, and can end out there" {
  set_time_limit(3m)
  tab = open_sheet()
  is_latched = each(false, true)
  if is_latched { tab.click("Click to start, click to stop") }
  move_to(tab, middle)
  tab.pointer_down()
  if is_latched { tab.pointer_up() }
  var moves: List<Point> = [middle]
  for selector in ["h1", ".toolbar", "output"] { moves.push(move_off_sheet(tab, selector)) }
  wait(400ms)
  if is_latched { tab.pointer_down() }
  tab.pointer_up()
  expect are_near(stops(tab, ".raw-lines path")[1..], moves + [moves[3]], 0.02)
}
