import test_tabs { BrowserTab, css, open_tab, wait }
import ./rules/geometry { Point }
import ./rules/plank
import ./testing/drivers { drag_through, line_count, move_to, open_sheet, store_roof }
import ./testing/examples { zigzag_along_plank }
import ./testing/hands { Tremor }

with test_tabs

test "tracing the plank measures the wobble, in the screen's pixels" {
  set_time_limit(3m)
  tab = open_tab("/")
  tab.resize(each(1400, 600), 900)
  drag_through(tab, zigzag_along_plank())
  [size, degrees] = tab.texts(css(".wobble dd")) else panic("two figures")
  pixels_per_unit = tab.bounding_box(css(".surface")).width / 1000.0
  measured = size.replace(" px", "").to_float() else panic("a number")
  expect (measured / pixels_per_unit).is_near(20.0, 3.0)
  expect degrees == "19°"

  // The next visit goes straight to the sheet.
  tab.reload()
  expect tab.is_visible("Draw anything") and tab.texts(css(".wobble dd")) == [size, degrees]
}

test "a shake that runs along the plank is shown at its full width" {
  set_time_limit(3m)
  tab = open_tab("/")
  tab.resize(1400, 900)
  aims = List.filled_by(141, i => plank.place(5.0 * F64(i), 0.0))
  drag_through(tab, Tremor { width: 24.0, direction: plank.direction }.added_to(aims))
  expect tab.texts(css(".wobble dt")) == ["Shake width", "Stray turns"]
  pixels = tab.texts(css(".wobble dd"))[0].replace(" px", "").to_float() else panic("a number")
  expect (pixels * 1000.0 / tab.bounding_box(css(".surface")).width).is_near(24.0, 3.0)
}

test "a ruled trace measures the same on a large screen as on a small one" {
  set_time_limit(3m)
  tab = open_tab("/")
  tab.resize(each(600, 2560), 1300)
  drag_through(tab, List.filled_by(26, i => plank.place(28.0 * F64(i), 0.0)))
  expect tab.texts(css(".wobble dd")) == ["2.0 px", "0°"]
}

test "a trace that stops short says so, and the next try works" {
  set_time_limit(3m)
  tab = open_tab("/")
  drag_through(tab, zigzag_along_plank()[..20])
  expect tab.has_text(css(".alert"), "didn’t cross the whole plank")
  expect not tab.is_visible("Start drawing")
  drag_through(tab, zigzag_along_plank())
  expect tab.count(css(".alert")) == 0 and tab.is_visible("Start drawing")
}

test "the pen guesses until a trace is measured, and a trace that's refused leaves that one be" {
  set_time_limit(3m)
  tab = open_sheet()
  expect tab.is_visible("It hasn’t been measured, so the pen is guessing.")
  tab.click("Back to the plank")
  (start, end) = (Point(220.0, 530.0), Point(780.0, 110.0))
  drag_through(tab, List.filled_by(26, i => start.toward(end, F64(i) / 25.0)))
  expect tab.texts(css(".wobble dd")) == ["2.0 px", "0°"]
  tab.click("Start drawing")

  tab.click("Back to the plank")
  drag_through(tab, [start, start.toward(end, 0.5), end])
  expect tab.is_visible("That was too quick to measure. Take two or three seconds over it.")
  drag_through(tab, List.filled_by(71, i => plank.place(10.0 * F64(i), [90.0, -90.0][i % 2])))
  expect tab.is_visible("That wandered too far from the plank to measure. Have another go.")
  tab.click("Keep my last measurement")
  expect tab.texts(css(".wobble dd")) == ["2.0 px", "0°"]
}

test "someone who skipped the plank comes back to their lines, or to the plank if they have none" {
  tab = open_sheet()
  tab.reload()
  tab.click("Skip for now")
  store_roof(tab)
  tab.reload()
  expect line_count(tab) == 1 and not tab.is_visible("Skip for now")
  tab.click("Back to the plank")
  wait(2s)
  expect tab.is_visible("Skip for now")
}

test "another tab's first line doesn't take the plank away" {
  tab = open_tab("/")
  store_roof(tab)
  expect tab.is_visible("Skip for now")
}

test "both screens fit a phone" {
  tab = open_tab("/")
  tab.resize(340, 700)
  expect not tab.overflows_horizontally(css("html"))
  tab.click("Skip for now")
  expect not tab.overflows_horizontally(css("html"))
}

// It's a level line with a notch that's 17 units deep, and a rest at the notch's tip.
fn draw_notch(tab: BrowserTab, y: F64) {
  move_to(tab, Point(100.0, y))
  tab.pointer_down()
  for point in [Point(370.0, y), Point(400.0, y), Point(420.0, y - 17.0)] { move_to(tab, point) }
  wait(600ms)
  for point in [Point(440.0, y), Point(470.0, y), Point(700.0, y)] { move_to(tab, point) }
  tab.pointer_up()
}

test "a notch is a corner for a steadier hand, but not once a larger wobble has been measured" {
  set_time_limit(3m)
  tab = open_sheet()
  tab.resize(1400, 900)
  draw_notch(tab, 200.0)
  expect tab.count(css(".corner")) == 1

  // The sheet is half the size here, so mixing up pixels and units would halve the wobble.
  tab.resize(520, 900)
  tab.click("Back to the plank")
  drag_through(tab, zigzag_along_plank())
  tab.click("Start drawing")
  draw_notch(tab, 400.0)
  expect tab.texts(css(".tally span"))[1] == "Corners: 0 pauses, 0 sharp turns"

  // The first line keeps the wobble that it was drawn with.
  expect tab.count(css(".corner")) == 1
}

test "nothing goes wrong under random clicking" {
  set_time_limit(3m)
  open_sheet().run_random_steps(40)
}
