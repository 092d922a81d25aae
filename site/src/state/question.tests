import test_tabs { BrowserTab, css, wait }
import ../testing/drivers {
  answer, choose_file, draw_level, line_count, open_sheet, shown_smoothing, store_roof,
}
import ../testing/examples { curves_only_original, very_large_original }

with test_tabs

fn open_with_lines(count: Int) -> BrowserTab {
  tab = open_sheet()
  for i in 1..=count { draw_level(tab, 100.0 * F64(i)) }
  tab
}

// The words of each question that's open.
fn asked(tab: BrowserTab) -> List<Text> { tab.texts(css("dialog :is(h2, p)")) }

fn press_at(tab: BrowserTab, target: Str) {
  tab.point_at(target, 5.0, 5.0)
  tab.pointer_down()
  tab.pointer_up()
}

const about_three: List<Text> = ["Clear the sheet?", "3 lines would go."]

test "Clear asks first, and neither Escape nor a reload loses a line" {
  set_time_limit(3m)
  tab = open_with_lines(4)
  tab.click("Undo")
  tab.click("Clear")
  expect line_count(tab) == 3 and asked(tab) == about_three and tab.is_focused("Cancel")
  tab.press("escape")
  tab.click("Redo")
  expect line_count(tab) == 4

  tab.click("Clear")
  tab.reload()
  expect line_count(tab) == 4
}

test "a press that bounces off Clear doesn't answer its question" {
  set_time_limit(3m)
  tab = open_with_lines(3)
  tab.click("Clear")
  wait(100ms)
  expect line_count(tab) == 3
  press_at(tab, each("Clear the sheet", "Cancel", css("dialog")))
  expect line_count(tab) == 3 and asked(tab) == about_three and tab.is_focused("Cancel")

  wait(1s)
  answer(tab, "Clear the sheet")
  expect line_count(tab) == 0
  tab.click("Undo")
  expect line_count(tab) == 3
}

test "on a blank sheet, an ordinary original opens unasked" {
  tab = open_sheet()
  choose_file(tab, curves_only_original())
  expect asked(tab).is_empty() and line_count(tab) == 1
}

test "an original gets one question before it replaces lines, and a wrong file gets none" {
  set_time_limit(3m)
  tab = open_with_lines(2)
  choose_file(tab, "a shopping list")
  expect tab.is_visible("That isn’t a file from “Save original”.") and asked(tab).is_empty()

  choose_file(tab, curves_only_original())
  expect line_count(tab) == 2 and tab.is_focused("Cancel")
  expect asked(tab) == ["Open this drawing in place of yours?", "2 lines would go."]
  answer(tab, "Cancel")
  expect line_count(tab) == 2 and shown_smoothing(tab) == "50% pauses_and_turns"

  choose_file(tab, very_large_original())
  expect line_count(tab) == 2 and tab.is_focused("Cancel")
  expect asked(tab)[1].starts_with("2 lines would go. It may freeze the page")
  answer(tab, "Open anyway")
  expect asked(tab).is_empty() and line_count(tab) == 1
}

type Asker = clear | open | open_very_large

// Gives the label of the button that accepts.
fn Asker.begin(self, tab: BrowserTab) -> Text {
  match self {
    :clear => tab.click("Clear")
    :open => choose_file(tab, curves_only_original())
    :open_very_large => choose_file(tab, very_large_original())
  }

  tab.texts(css("dialog button")).last() else panic("there's no question")
}

test "a yes doesn't cover a line that another tab drew after the question was put" {
  set_time_limit(3m)
  (asker, lines) = each((Asker.clear, 2), (:open, 2), (:open_very_large, 2), (:open_very_large, 0))
  tab = open_with_lines(lines)
  accept = asker.begin(tab)
  store_roof(tab)
  answer(tab, accept)
  expect line_count(tab) == lines + 1
  expect asked(tab)[1]
    .starts_with(if lines == 0 { "1 line would go." } else { "3 lines would go." })
  answer(tab, accept)
  expect line_count(tab) == if asker == :clear { 0 } else { 1 }
}

test "a bounce answers nothing, whatever it's made with and however late it's let go" {
  set_time_limit(3m)
  tab = open_with_lines(3)
  for label in ["Clear the sheet", "Cancel"] {
    for means in ["mouse", "finger", "enter", "space"] {
      tab.click("Clear")
      expect asked(tab) == about_three
      tab.focus(label)
      tab.point_at(label, 5.0, 5.0)
      wait(250ms)
      match means {
        "mouse" => tab.pointer_down()
        "finger" => tab.finger_down(label, 5.0, 5.0)
        else => tab.key_down(means)
      }

      wait(100ms)
      match means {
        "mouse" => tab.pointer_up()
        "finger" => tab.finger_up()
        else => tab.key_up(means)
      }

      expect line_count(tab) == 3 and asked(tab) == about_three
      answer(tab, "Cancel")
      expect asked(tab).is_empty()
    }
  }
}

test "holding Enter down on Clear doesn't answer, but pressing it again does" {
  tab = open_sheet()
  store_roof(tab)
  tab.focus("Clear")
  tab.key_down("enter")
  wait(500ms)
  tab.key_repeat("enter")
  tab.key_up("enter")
  expect asked(tab) == ["Clear the sheet?", "1 line would go."]
  tab.press("enter")
  expect asked(tab).is_empty() and line_count(tab) == 1
}

// The question's buttons lie over the sheet.
test "declining changes nothing, even if that press bounces or the keys are tried first" {
  set_time_limit(3m)
  tab = open_with_lines(3)
  tab.click("Undo")
  before = tab.screen()
  for asker in Asker.all {
    _ = asker.begin(tab)
    wait(400ms)
    press_at(tab, css("dialog"))
    for key in ["ctrl+z", "e"] { tab.press(key) }
    press_at(tab, "Cancel")
    wait(250ms)
    tab.pointer_down()
    tab.pointer_up()
    wait(400ms)
    expect tab.screen() == before
  }

  tab.click("Redo")
  expect line_count(tab) == 3
}

test "a yes that bounces leaves no dot, so one Undo brings the lines back" {
  set_time_limit(3m)
  tab = open_with_lines(3)
  accept = each(Asker.clear, :open).begin(tab)
  wait(400ms)
  press_at(tab, accept)
  wait(100ms)
  tab.pointer_down()
  tab.pointer_up()
  tab.click("Undo")
  expect line_count(tab) == 3
}

test "the question counts a line that was still waiting for its second click" {
  set_time_limit(3m)
  tab = open_with_lines(2)
  tab.click("Click to start, click to stop")
  wait(400ms)
  draw_level(tab, 300.0)
  tab.press_in("Clear", "enter")
  expect asked(tab) == about_three
}

test "the make-believe hand adds no line behind a question" {
  set_time_limit(3m)
  tab = open_sheet()
  tab.set_frame_rate(4)
  tab.click("Watch a shaky hand try")
  wait(4500ms)
  _ = each(Asker.clear, :open).begin(tab)
  wait(10s)
  expect line_count(tab) == 1 and asked(tab)[1] == "1 line would go."
}
