import test_tabs { css, wait }
import ../testing/drivers { clear_sheet, line_count, open_sheet }

with test_tabs

test "the shaky hand draws a whole garden, and then puts its barrow away" {
  set_time_limit(2m)
  tab = open_sheet()
  tab.set_frame_rate(4)
  tab.click("Watch a shaky hand try")
  wait(1s)
  expect tab.count(css(".barrow")) == 1 and line_count(tab) == 0
  wait(30s)
  expect tab.count(css(".barrow")) == 0 and line_count(tab) == 10
  expect not tab.is_visible("Stop watching")
}

test "the shaky hand stops when it's told to, or when its work is taken away" {
  set_time_limit(2m)
  tab = open_sheet()
  tab.set_frame_rate(4)
  tab.click("Watch a shaky hand try")
  wait(4500ms)
  (button, lines_left) = each(("Stop watching", 1), ("Clear", 0), ("Undo", 0))
  if button == "Clear" { clear_sheet(tab) } else { tab.click(button) }
  wait(10s)
  expect tab.count(css(".barrow")) == 0 and line_count(tab) == lines_left
}
