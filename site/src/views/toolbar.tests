import test_tabs
import ../rules/geometry { Point }
import ../testing/drivers { clear_sheet, draw_level, line_count, open_sheet, stops, store_roof }
import ../testing/examples { shaky_roof }
import ../testing/path_readers { are_near }

with test_tabs

test "a blank sheet has nothing to change" {
  tab = open_sheet()
  expect Command.all.all(command => tab.is_disabled(command.label))
  tab.press("e")
  expect tab.attribute("Erase", "aria-pressed") == "false"
}

test "clearing can be undone, with every raw point, and done again" {
  tab = open_sheet()
  store_roof(tab)
  clear_sheet(tab)
  expect line_count(tab) == 0
  tab.press("ctrl+z")
  expect stops(tab, ".raw-lines path")[1..] == shaky_roof().stroke.points()
  tab.click("Redo")
  tab.reload()
  tab.click("Skip for now")
  expect line_count(tab) == 0
}

test "the keys leave the drawing alone while it's out of sight" {
  tab = open_sheet()
  store_roof(tab)
  clear_sheet(tab)
  tab.click("Back to the plank")
  tab.press("ctrl+z")
  tab.click("Skip for now")
  expect line_count(tab) == 0 and not tab.is_disabled("Undo")
}

test "Undo can't take back another tab's work" {
  set_time_limit(3m)
  (first, second) = (open_sheet(), open_sheet())
  draw_level(first, 100.0)
  draw_level(second, 200.0)
  expect line_count(first) == 2 and first.is_disabled("Undo")
  second.click("Undo")
  expect are_near(
    stops(first, ".steadied-lines .ink"),
    [Point(100.0, 100.0), Point(400.0, 100.0)],
    0.02,
  )
}
