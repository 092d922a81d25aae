import test_tabs { BrowserTab, css, wait }
import ../helpers {
  answer, choose_file, curves_only_original, draw_level, line_count, open_sheet, shown_smoothing,
  very_large_original,
}

with test_tabs

fn open_with_lines(count: Int) -> BrowserTab {
  tab = open_sheet()
  for i in 1..=count { draw_level(tab, 100.0 * F64(i)) }
  tab
}

// The words of each question that's open.
fn asked(tab: BrowserTab) -> List<Text> { tab.texts(css("dialog :is(h2, p)")) }

fn press_at(tab: BrowserTab, target: Str) {
  tab.point_at(target, 5.0, 5.0)
  tab.pointer_down()
  tab.pointer_up()
}

const about_three: List<Text> = ["Clear the sheet?", "3 lines would go."]

test "Clear asks first, and neither Escape nor a reload loses a line" {
  set_time_limit(3m)
  tab = open_with_lines(4)
  tab.click("Undo")
  tab.click("Clear")
  expect line_count(tab) == 3 and asked(tab) == about_three and tab.is_focused("Cancel")
  tab.press("escape")
  tab.click("Redo")
  expect line_count(tab) == 4

  tab.click("Clear")
  tab.reload()
  tab.click("Skip for now")
  expect line_count(tab) == 4
}

test "a press that bounces off Clear doesn't answer its question" {
  set_time_limit(3m)
  tab = open_with_lines(3)
  tab.click("Clear")
  wait(100ms)
  expect line_count(tab) == 3
  press_at(tab, each("Clear the sheet", "Cancel", css("dialog")))
  expect line_count(tab) == 3 and asked(tab) == about_three and tab.is_focused("Cancel")

  wait(1s)
  answer(tab, "Clear the sheet")
  expect line_count(tab) == 0
  tab.click("Undo")
  expect line_count(tab) == 3
}

test "on a blank sheet, an ordinary original opens unasked" {
  tab = open_sheet()
  choose_file(tab, curves_only_original())
  expect asked(tab).is_empty() and line_count(tab) == 1
}

test "an original gets one question before it replaces lines, and a wrong file gets none" {
  set_time_limit(3m)
  tab = open_with_lines(2)
  choose_file(tab, "a shopping list")
  expect tab.is_visible("That isn’t a file from “Save original”.") and asked(tab).is_empty()

  choose_file(tab, curves_only_original())
  expect line_count(tab) == 2 and tab.is_focused("Cancel")
  expect asked(tab) == ["Open this drawing in place of yours?", "2 lines would go."]
  answer(tab, "Cancel")
  expect line_count(tab) == 2 and shown_smoothing(tab) == "50% pauses_and_turns"

  choose_file(tab, very_large_original())
  expect line_count(tab) == 2 and tab.is_focused("Cancel")
  expect asked(tab)[1].starts_with("2 lines would go. It may freeze the page")
  answer(tab, "Open anyway")
  expect asked(tab).is_empty() and line_count(tab) == 1
}
