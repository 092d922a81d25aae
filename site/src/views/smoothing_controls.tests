import test_tabs { BrowserTab, css }
import ../testing/drivers { inked, open_to_touch_up, poke, shown_smoothing }

with test_tabs

fn curve_counts(tab: BrowserTab) -> List<Int> {
  inked(tab, "d").map(path => path.bytes.count(byte => byte == 'C'))
}

// The thumb's middle stops short of each end.
fn point_at_percent(tab: BrowserTab, percent: Int) {
  box = tab.bounding_box(css("input[type=range]"))
  x = 10.0 + (box.width - 20.0) * F64(percent - 20) / 80.0
  tab.point_at(css("input[type=range]"), x, box.height / 2.0)
}

fn drag_slider(tab: BrowserTab, percents: [Int]) {
  point_at_percent(tab, percents[0])
  tab.pointer_down()
  for percent in percents[1..] { point_at_percent(tab, percent) }
  tab.pointer_up()
}

test "a line's own Steadiness is one step, stands while the sheet's changes, and can be dropped" {
  set_time_limit(3m)
  tab = open_to_touch_up()
  before = inked(tab, "d")
  poke(tab, 650.0, 550.0)
  drag_slider(tab, [50, 60, 70, 80])
  expect curve_counts(tab) == [3, 2, 2] and shown_smoothing(tab) == "80% pauses_and_turns"
  expect inked(tab, "d")[0] == before[0] and inked(tab, "d")[2] == before[2]
  tab.click("Undo")
  expect inked(tab, "d") == before
  tab.click("Redo")
  expect curve_counts(tab)[1] == 2

  tab.press("escape")
  expect shown_smoothing(tab) == "50% pauses_and_turns"
  tab.type("Steadiness", "20")
  expect curve_counts(tab)[1..] == [2, 4]
  poke(tab, 650.0, 550.0)
  expect shown_smoothing(tab) == "80% pauses_and_turns"
  tab.click("Back to automatic")
  expect shown_smoothing(tab) == "20% pauses_and_turns" and curve_counts(tab)[1] == 6
}

test "each drag, key and button is its own step, but not a drag that ends where it began" {
  set_time_limit(3m)
  tab = open_to_touch_up()
  poke(tab, 650.0, 550.0)
  for percents in [[50, 60, 70], [70, 75, 70], [70, 90, 80]] { drag_slider(tab, percents) }
  for _ in 0..2 { tab.press_in(css("input[type=range]"), "right") }
  tab.click("More steady")
  for percent in [100, 90, 85, 80, 70, 50] {
    expect tab.texts(css("output")) == ["{percent}%"]
    tab.press("ctrl+z")
  }
}

test "a drag whose line is let go partway leaves the sheet's Steadiness alone" {
  set_time_limit(3m)
  tab = open_to_touch_up()
  poke(tab, 650.0, 550.0)
  point_at_percent(tab, 80)
  tab.pointer_down()
  tab.press("escape")
  point_at_percent(tab, 100)
  tab.pointer_up()
  expect tab.texts(css("output")) == ["50%"] and tab.value("Steadiness") == "50"
  drag_slider(tab, [50, 20])
  expect curve_counts(tab)[1..] == [2, 4]
}

test "a line with its own Corners still follows the sheet's Steadiness, and keeps its pen" {
  tab = open_to_touch_up()
  tab.press_in("Touch up line 1", "enter")
  expect tab.is_disabled("Back to automatic")
  tab.click("Bold")
  tab.type("Corners", "None, only curves")
  expect tab.count(css(".corner")) == 0
  tab.press("escape")
  expect shown_smoothing(tab) == "50% pauses_and_turns"
  tab.type("Steadiness", "70")
  tab.press_in("Touch up line 1", "enter")
  expect shown_smoothing(tab) == "70% nothing"
  tab.click("Back to automatic")
  expect tab.count(css(".corner")) == 2 and inked(tab, "stroke-width")[0] == "10"
}
