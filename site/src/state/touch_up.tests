import test_tabs { BrowserTab, css, open_tab, role, wait }
import ../rules/drawing_file
import ../rules/mark { Ink, Nib }
import ../rules/smoothing { Smoothing }
import ../testing/drivers {
  answer, choose_file, chosen_line, clear_sheet, drag_through, inked, inked_corners, line_count,
  open_to_touch_up, open_with, poke, saved_picture, shown_smoothing,
}
import ../testing/examples { roof_ramp_and_path, ruled, shaky_turn_and_level }
import ../testing/hands { mark_of, samples_at, walked }
import ../testing/path_readers { are_near, points_in }

with test_tabs

const slate = "#26332c"
const poppy = "#c22f3c"

fn shown_pen(tab: BrowserTab) -> Text {
  labels = Ink.all.map(ink => ink.label) + Nib.all.map(nib => nib.label)
  labels.filter(label => tab.attribute(role(:button, label), "aria-pressed") == "true").join(" ")
}

fn tab_to(tab: BrowserTab, label: Str) {
  for _ in 0..40 {
    if tab.is_focused(role(:button, label)) { return }
    tab.press("tab")
  }

  panic("Tab never reached {label}")
}

test "a chosen line alone takes the ink and the nib, by pointer or by keyboard" {
  set_time_limit(3m)
  tab = open_to_touch_up()
  shapes = inked(tab, "d")
  if each(true, false) {
    poke(tab, 100.0, 400.0)
    for label in ["Poppy", "Bold"] { tab.click(label) }
  } else {
    key = each("enter", "space")
    for label in ["Touch up line 1", "Poppy", "Bold"] {
      tab_to(tab, label)
      tab.press(key)
    }
  }

  expect inked(tab, "stroke") == [poppy, slate, slate] and shown_pen(tab) == "Poppy Bold"
  expect inked(tab, "stroke-width") == ["10", "5", "5"] and inked(tab, "d") == shapes
  expect tab.has_text(css(".has-line"), "Line 1 is chosen.")
  expect tab.texts(css(".tally span"))[0] == "Chosen line: 151 points became 3 curves."
  tab.press("escape")
  expect shown_pen(tab) == "Slate Medium" and chosen_line(tab) is none
  expect tab.texts(css(".tally span"))[0] == "Last line: 101 points became 2 curves."
  expect saved_picture(tab).lines()[2].starts_with(`<path stroke="#c22f3c" stroke-width="10"`)
  tab.press("ctrl+z")
  expect inked(tab, "stroke")[0] == poppy and inked(tab, "stroke-width")[0] == "5"
  tab.press("ctrl+z")
  expect inked(tab, "stroke")[0] == slate and line_count(tab) == 3
}

test "a press near no line lets go and lays no ink, and a bounce counts for nothing" {
  set_time_limit(3m)
  tab = open_to_touch_up()
  poke(tab, 650.0, 560.0)
  drag_through(tab, [Point(650.0, 150.0)])
  expect chosen_line(tab) == "Touch up line 2"
  wait(1s)
  drag_through(tab, [Point(650.0, 350.0), Point(750.0, 350.0)])
  expect chosen_line(tab) is none and line_count(tab) == 3
}

test "choosing isn't a step, nor is the pen that a line has, and a removed line is let go" {
  tab = open_to_touch_up()
  tab.press_in("Touch up line 2", "enter")
  tab.click("Slate")
  tab.click("Undo")
  expect line_count(tab) == 0 and tab.attribute("Touch up", "aria-pressed") == "false"
  tab.click("Redo")
  tab.press("t")
  expect line_count(tab) == 3 and chosen_line(tab) is none
}

test "Undo goes back 200 steps, and no more" {
  set_time_limit(5m)
  tab = open_to_touch_up(marks: [ruled([(100.0, 100.0), (400.0, 100.0)])])
  tab.press_in("Touch up line 1", "enter")
  changes = each(200, 199)
  for i in 0..changes { tab.press_in(["Poppy", "Leaf"][i % 2], "enter") }
  for _ in 0..200 { tab.press("ctrl+z") }
  expect tab.is_disabled("Undo")
  expect inked(tab, "stroke") == if changes == 200 { ["#2a6fb0"] } else { [] }
}

test "a touched-up line comes back from Clear, and outlasts a reload" {
  tab = open_to_touch_up()
  tab.press_in("Touch up line 2", "enter")
  tab.click("Poppy")
  clear_sheet(tab)
  tab.click("Undo")
  tab.reload()
  expect inked(tab, "stroke") == [slate, poppy, slate] and shown_pen(tab) == "Slate Medium"
}

test "another tab sees a touch-up, and lets go of a line that's erased" {
  set_time_limit(3m)
  first = open_to_touch_up()
  second = open_tab("/")
  second.press("t")
  for tab in [second, first] { poke(tab, 100.0, 400.0) }
  first.click("Leaf")
  expect inked(second, "stroke")[0] == "#3d8a4b" and shown_pen(second) == "Leaf Medium"
  first.press("e")
  poke(first, 100.0, 400.0)
  expect line_count(second) == 2 and chosen_line(second) is none
  expect shown_pen(second) == "Slate Medium"
  first.click("Undo")
  expect line_count(second) == 3 and chosen_line(second) is none
}

const eave = Point(100.0, 300.0)

test "a press rounds off one corner, for good, until Back to automatic" {
  set_time_limit(3m)
  tab = open_to_touch_up()
  opened = saved_picture(tab)
  poke(tab, 100.0, 400.0)
  poke(tab, 300.0, 100.0)
  wait(84ms)
  drag_through(tab, [Point(300.0, 100.0)])
  for percent in ["50", "20", "100"] {
    tab.type("Steadiness", percent)
    expect are_near(inked_corners(tab, 1), [eave], 4.0) and tab.count(css(".corner")) == 1
  }

  poke(tab, 100.0, 350.0)
  expect are_near(inked_corners(tab, 1), [eave], 4.0)
  tab.click("Back to automatic")
  expect saved_picture(tab) == opened
}

test "a corner is rounded off from 18 pixels away on any screen, though another line is closer" {
  set_time_limit(3m)
  beside = mark_of(walked([Point(0.0, 85.0), Point(900.0, 85.0)]), 4.0, degrees: 15.0)
  tab = open_to_touch_up(marks: [roof_ramp_and_path()[0], beside])
  tab.resize(each(1280, 400), 800)
  units_per_pixel = 1000.0 / tab.bounding_box(css(".surface")).width
  for (pixels, chosen, corners_left) in [(19.5, "2", 2), (16.5, "1", 1)] {
    poke(tab, 100.0, 450.0)
    poke(tab, 300.0, inked_corners(tab, 1)[1].y - pixels * units_per_pixel)
    expect chosen_line(tab) == "Touch up line {chosen}"
      and inked_corners(tab, 1).size == corners_left
  }
}

test "the chosen line's corners are ringed in every view, and the keyboard can round one off" {
  tab = open_to_touch_up()
  tab.click(each("Steadied", "Both", "Split", "Raw"))
  tab.press_in("Touch up line 1", "enter")
  expect tab.count(css(".corner")) == 2 and tab.count(css(".steadied-lines .corner")) == 0
  for _ in 0..2 { tab.press("tab") }
  expect tab.is_focused("Round off corner 2")
  key = each("enter", "space")
  for _ in 0..2 { tab.press(key) }
  expect are_near(inked_corners(tab, 1), [eave], 4.0)
}

const bend = Point(750.0, 550.0)
const refusal = "No corner there: that turn is within this line’s wobble."

fn give_ramp_a_corner(tab: BrowserTab) {
  poke(tab, 650.0, 550.0)
  poke(tab, 740.0, 550.0)
}

test "an asked corner outlasts Corners, and a refusal or a corner that's there isn't a step" {
  set_time_limit(3m)
  tab = open_to_touch_up()
  path = inked(tab, "d")[2]
  give_ramp_a_corner(tab)
  expect are_near(inked_corners(tab, 2), [bend], 6.0)
  ends = points_in(inked(tab, "d")[1])
  expect ends.first() == Point(550.0, 550.0) and ends.last() == Point(910.0, 420.0)
  tab.type("Corners", "None, only curves")
  poke(tab, 720.0, 550.0)
  expect are_near(inked_corners(tab, 2), [bend], 6.0) and tab.count(css(".toast")) == 0

  poke(tab, 650.0, 150.0)
  poke(tab, 750.0, 150.0)
  expect tab.is_visible(refusal) and inked(tab, "d")[2] == path
  tab.click("Undo")
  poke(tab, 650.0, 550.0)
  expect shown_smoothing(tab) == "50% pauses_and_turns" and inked_corners(tab, 2).size == 1
}

test "an asked corner that would be inked too gently is noted, and is a step" {
  set_time_limit(3m)
  moments = [(400, 200, 0), (411, 262, 16), (337, 212, 32), (251, 284, 632), (346, 361, 1232)]
  marks = [mark_of(samples_at(moments), 21.0, degrees: 38.0)]
  tab = open_with(marks, smoothing: Smoothing { steadiness: 80 })
  before = inked(tab, "d")
  tab.press("t")
  tab.press_in("Touch up line 1", "enter")
  poke(tab, 337.0, 212.0)
  expect tab.is_visible(
    "That corner is noted, but for now its ink would turn by less than your wobble."
  )
  expect inked(tab, "d") == before and not tab.is_disabled("Back to automatic")
  expect tab.texts(css(".tally span"))[1] == "Corners: 0 pauses, 1 sharp turn"
  tab.click("Undo")
  expect inked(tab, "d") == before and tab.is_disabled("Back to automatic")
}

test "pressing twice on a corner rounds it off and brings the very line back" {
  set_time_limit(3m)
  tab = open_to_touch_up()
  before = inked(tab, "d")
  poke(tab, 100.0, 400.0)
  for _ in 0..2 { poke(tab, 300.0, 100.0) }
  expect inked(tab, "d") == before and tab.count(css(".corner.paused")) == 2
}

test "touch-ups outlast a reload, and are in both saved files" {
  set_time_limit(3m)
  tab = open_to_touch_up()
  poke(tab, 100.0, 400.0)
  poke(tab, 300.0, 100.0)
  give_ramp_a_corner(tab)
  tab.click("Brook")
  poke(tab, 650.0, 150.0)
  tab.type("Steadiness", "80")
  picture = saved_picture(tab)
  expect picture.lines().size == 7
    and inked(tab, "d").all(path => picture.contains(`d="` + path + `"`))
  tab.click("Save original")
  original = tab.downloads()[1].text()
  strokes = drawing_file.read(original).marks.map(drawn => drawn.stroke)
  expect strokes == roof_ramp_and_path().map(drawn => drawn.stroke)
  expect strokes.map(drawn => drawn.samples.size) == [151, 101, 101]

  tab.reload()
  expect saved_picture(tab) == picture
  clear_sheet(tab)
  choose_file(tab, original)
  expect saved_picture(tab) == picture
}

test "an erased line comes back in its place, with its corner" {
  set_time_limit(3m)
  tab = open_to_touch_up()
  opened = inked(tab, "d")
  give_ramp_a_corner(tab)
  cornered = inked(tab, "d")
  tab.press("e")
  poke(tab, 650.0, 550.0)
  tab.click("Undo")
  expect inked(tab, "d") == cornered and cornered != opened
  tab.click("Undo")
  expect inked(tab, "d") == opened
  for _ in 0..2 { tab.click("Redo") }
  expect inked(tab, "d") == [opened[0], opened[2]]
}

test "a very shaky hand's hurried turn can be asked for, but nothing on its straight line" {
  set_time_limit(3m)
  tab = open_to_touch_up(marks: shaky_turn_and_level())
  level = inked(tab, "d")[1]
  expect tab.count(css(".corner")) == 0
  for _ in 0..2 { poke(tab, 400.0, 550.0) }
  expect are_near(inked_corners(tab, 1), [Point(400.0, 550.0)], 25.0)
  ends = points_in(inked(tab, "d")[0])
  expect ends.first() == Point(100.0, 562.0) and ends.last() == Point(542.95, 280.29)

  poke(tab, 400.0, 100.0)
  for step in 0..7 {
    poke(tab, 110.0 + 97.0 * F64(step), 100.0)
    expect tab.count(css(".toast"), showing: refusal) == 1 and inked(tab, "d")[1] == level
  }
}

test "an original that asks for a corner within the wobble opens without it" {
  set_time_limit(3m)
  tab = open_to_touch_up(marks: [roof_ramp_and_path()[1]])
  give_ramp_a_corner(tab)
  tab.click("Save original")
  choose_file(tab, tab.downloads()[0].text().replace(`"degrees":15`, `"degrees":45`))
  expect tab.count(css(".corner")) == 1
  answer(tab, "Replace mine")
  expect line_count(tab) == 1 and inked_corners(tab, 1).is_empty() and chosen_line(tab) is none
}

test "the touch-up buttons are 44 pixels or more, fit a phone, and leave the slider still" {
  tab = open_to_touch_up()
  tab.resize(each(340, 1280), 700)
  slider = tab.bounding_box(css("input[type=range]"))
  tab.press_in("Touch up line 1", "enter")
  expect tab.bounding_box(css("input[type=range]")) == slider
  expect not tab.overflows_horizontally(css("html"))
  for label in ["Touch up", "Back to automatic"] {
    box = tab.bounding_box(role(:button, label))
    expect box.width >= 44.0 and box.height >= 44.0
  }
}

test "the hint about corners stays in the window once a line is chosen, on a phone too" {
  set_time_limit(3m)
  tab = open_to_touch_up()
  (width, height) = each((1280, 800), (390, 844), (375, 667), (340, 700))
  tab.resize(width, height)
  hint = "Press on it again to add a corner, or to round one off."
  expect tab.is_visible(hint)
  poke(tab, 100.0, 400.0)
  expect tab.is_visible("Line 1 is chosen.") and tab.is_visible(hint)
  (sheet, words) = (tab.bounding_box(css(".surface")), tab.bounding_box(css("p", text: hint)))
  expect sheet.y >= 0.0 and words.y + words.height <= F64(height)
}
