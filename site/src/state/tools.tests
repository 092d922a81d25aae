import test_tabs { BrowserTab, css }
import ../rules/geometry { Point }
import ../rules/mark { Mark }
import ../rules/smoothing { Smoothing }
import ../testing/drivers { chosen_line, inked, line_count, open_to_touch_up, open_with, poke }
import ../testing/hands { mark_of, steps_through, timed, walked }

with test_tabs

fn tools_held(tab: BrowserTab) -> List<Text> {
  ["Touch up", "Erase"]
    .filter(tool => tab.attribute(tool, "aria-pressed") == "true")
    .map(tool => "{tool}")
}

test "putting the tool away lets go, and only one tool is held at a time" {
  tab = open_to_touch_up()
  tab.press_in("Touch up line 2", "enter")
  tab.press(each("t", "e"))
  expect not tools_held(tab).has("Touch up") and tab.count(css(".has-line")) == 0
  tab.key_down("t")
  tab.key_repeat("t")
  expect tools_held(tab) == ["Touch up"] and chosen_line(tab) is none
}

// Its hurried turn is inked round.
fn bend() -> Mark {
  turns = [Point(200.0, 200.0), Point(600.0, 200.0), Point(600.0, 600.0)]
  mark_of(timed(steps_through(turns, 30)), 30.0)
}

// The second line ends just inside the bend.
fn open_bend_and_spoke(count: Int = 2) -> BrowserTab {
  spoke = mark_of(walked([Point(400.0, 400.0), Point(558.0, 237.0)]), 30.0)
  tab = open_to_touch_up(marks: [bend(), spoke][..count])
  tab.resize(1280, 800)
  tab.click("Steadied")
  tab
}

test "a press on a line's ink erases that line, though its hand went far from there" {
  set_time_limit(3m)
  tab = open_bend_and_spoke(count: each(2, 1))
  before = inked(tab, "d")
  tab.press("e")
  poke(tab, 568.0, 227.0)
  expect inked(tab, "d") == before[1..]
}

test "Touch up chooses by the ink too" {
  set_time_limit(3m)
  tab = open_bend_and_spoke()
  poke(tab, 568.0, 227.0)
  expect chosen_line(tab) == "Touch up line 1"
}

// The bend's ink passes through the place that's pressed, but its raw line is far from there.
test "across a split, a press goes by the raw lines to the left and the ink to the right" {
  set_time_limit(3m)
  tab = open_bend_and_spoke()
  tab.click("Split")
  for (percent, chosen) in [("80", "2"), ("30", "1")] {
    tab.type("Where to split", percent)
    poke(tab, 568.0, 227.0)
    expect chosen_line(tab) == "Touch up line {chosen}"
  }
}

// At the least Steadiness, the ink goes nearly into the turn.
test "a press goes by the ink as it is now, after a change of Steadiness or an Undo" {
  set_time_limit(3m)
  tab = open_bend_and_spoke(count: 1)
  for (steadiness, is_found) in [("20", false), ("50", true)] {
    tab.type("Steadiness", steadiness)
    poke(tab, 560.0, 235.0)
    expect (chosen_line(tab) is not none) == is_found
  }

  tab.press("e")
  for _ in 0..2 {
    poke(tab, 560.0, 235.0)
    expect line_count(tab) == 0
    tab.click("Undo")
    tab.press("e")
  }
}

test "the tally and a press both follow a Steadiness that was set while only raw lines showed" {
  set_time_limit(3m)
  tab = open_with([bend()], smoothing: Smoothing { steadiness: 20 })
  tab.click("Raw")
  expect tab.texts(css(".tally span"))[0] == "Last line: 61 points became 6 curves."
  tab.type("Steadiness", "50")
  expect tab.texts(css(".tally span"))[0] == "Last line: 61 points became 4 curves."
  tab.click("Steadied")
  tab.press("e")
  poke(tab, 560.0, 235.0)
  expect line_count(tab) == 0
}
