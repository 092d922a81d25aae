import test_tabs { BrowserTab, css }
import ../rules/geometry { Point }
import ../testing/drivers { drag_through, line_count, open_sheet }
import ../testing/examples { zigzag_along_plank }

with test_tabs

fn open_with_two_lines() -> BrowserTab {
  tab = open_sheet()
  drag_through(tab, [Point(100.0, 100.0), Point(250.0, 130.0), Point(400.0, 100.0)])
  drag_through(tab, [Point(100.0, 300.0), Point(400.0, 320.0)])
  tab
}

fn raw_paths(tab: BrowserTab) -> List<Text?> {
  [1, 2].map(number => tab.attribute(css(".raw-lines path:nth-of-type({number})"), "d"))
}

test "measuring again, after a trace that's refused, keeps every raw point" {
  set_time_limit(3m)
  tab = open_with_two_lines()
  before = raw_paths(tab)
  tab.click("Back to the plank")
  drag_through(tab, zigzag_along_plank()[..18])
  expect tab.has_text(css(".alert"), "didn’t cross the whole plank")
  drag_through(tab, zigzag_along_plank())
  tab.click("Start drawing")
  expect line_count(tab) == 2 and raw_paths(tab) == before
  tab.reload()
  expect line_count(tab) == 2 and raw_paths(tab) == before
}

test "adjusting, comparing and saving keep every raw point" {
  set_time_limit(3m)
  tab = open_with_two_lines()
  before = raw_paths(tab)
  for label in ["Less steady", "More steady", "Poppy", "Bold", "Raw", "Steadied", "Split"] {
    tab.click(label)
  }

  tab.type("Where to split", "30")
  tab.type("Steadiness", "100")
  tab.type("Corners", "None, only curves")
  for label in ["Click to start, click to stop", "Save picture", "Save original"] {
    tab.click(label)
  }

  tab.reload()
  expect line_count(tab) == 2 and raw_paths(tab) == before
}
