import json
import math { pi }
import test_tabs { BrowserTab, css }
import ../rules/drawing_file
import ../rules/geometry { Point }
import ../rules/shaky_hand { Hand, straight_sides }
import ../rules/stroke { Sample }
import ../testing/drivers {
  choose_file, inked_corners, line_count, open_sheet, open_to_touch_up, poke, stops, store_roof,
}
import ../testing/examples { roof, shaky_roof }
import ../testing/hands { mark_of, walked }
import ../testing/path_readers { are_near, sharpest_turn }

with test_tabs

const steadied = ".steadied-lines .ink"
const raw = ".raw-lines path"

fn open_roof() -> BrowserTab {
  tab = open_sheet()
  store_roof(tab)
  tab
}

test "the steadied line, its rings and its tally are those of the roof that was meant" {
  tab = open_roof()
  expect are_near(stops(tab, steadied), roof, 8.0)
  expect tab.count(css(".corner.paused")) == 2 and tab.count(css(".corner")) == 2
  ring_y = tab.attribute(css(".corner:last-of-type"), "cy") else ""
  expect (ring_y.to_float() else 0.0).is_near(stops(tab, steadied)[2].y, 0.01)
  expect tab.texts(css(".tally span")) == [
    "Last line: {shaky_roof().stroke.samples.size} points became 3 curves.",
    "Corners: 2 pauses, 0 sharp turns",
  ]
}

test "smoothing reshapes a line but not its ends or its raw points, and can be put back" {
  tab = open_roof()
  hand = shaky_roof().stroke
  before = tab.attribute(css(steadied), "d")
  saved = tab.stored_file("marks/000000001-roof")
  for (control, choice) in [
    ("Steadiness", "20"),
    ("Corners", "None, only curves"),
    ("Steadiness", "100"),
  ] {
    tab.type(control, choice)
    expect tab.attribute(css(steadied), "d") != before
    expect stops(tab, steadied).first() == hand.start()
      and stops(tab, steadied).last() == hand.end()
    expect stops(tab, raw)[1..] == hand.points()
  }

  expect tab.count(css(".corner")) == 0
  tab.reload()
  expect tab.texts(css("output")) == ["100%"]
  tab.type("Steadiness", "50")
  tab.type("Corners", "At pauses and turns")
  expect tab.attribute(css(steadied), "d") == before
  expect saved is not none and tab.stored_file("marks/000000001-roof") == saved
}

test "the buttons step the steadiness, and stop at its ends" {
  tab = open_sheet()
  tab.click("Less steady")
  expect tab.texts(css("output")) == ["40%"]
  tab.type("Steadiness", "95")
  tab.click("More steady")
  expect tab.texts(css("output")) == ["100%"] and tab.is_disabled("More steady")
  tab.type("Steadiness", "25")
  tab.click("Less steady")
  expect tab.texts(css("output")) == ["20%"] and tab.is_disabled("Less steady")
  expect tab.attribute("Steadiness", "min") == "20"
}

test "a shaky straight line that was saved at 0% opens at 20%, with no point" {
  samples = List.filled_by(376, i => {
    angle = 2.0 * pi * 6.0 * 0.016 * F64(i)
    place = Point(100.0 + 1.6 * F64(i) + 10.0 * angle.sin(), 300.0 + 10.0 * angle.cos())
    Sample(place, 16.0 * F64(i))
  })

  stroke = `{"samples":` + json.encode(samples) + `,"wobble":{"size":20,"degrees":25}}`
  tab = open_sheet()
  choose_file(tab, `{"smoothing":{"steadiness":0},"marks":[{"pen":{},"stroke":` + stroke + `}]}`)
  expect sharpest_turn(tab.attribute(css(steadied), "d") else panic("no line")) < 5.0
  expect tab.texts(css("output")) == ["20%"] and tab.count(css(".corner")) == 0
  ends = stops(tab, steadied)
  expect ends.size == 4 and ends[0] == Point(100.0, 310.0) and ends[3] == Point(700.0, 310.0)

  tab.click("Save original")
  saved = tab.downloads()[0].text()
  expect saved.starts_with(`{"smoothing":{"steadiness":20,"cues":"pauses_and_turns"},"marks":`)
  expect drawing_file.read(saved).marks.map(drawn => drawn.stroke.samples) == [samples]
}

test "a browser that stored 5% shows 20% on its next visit, and keeps all the rest" {
  tab = open_roof()
  rest = `"measured":{"size":12,"degrees":30},"pen":{"ink":"poppy","nib":"bold"},"latches":true}`
  tab.store(:local, "preferences", `{"smoothing":{"steadiness":5,"cues":"pauses"},` + rest)
  tab.reload()
  expect tab.texts(css("output")) == ["20%"] and tab.value("Corners") == "pauses"
  expect tab.texts(css(".wobble dd")) == ["12.0 px", "30°"]
  expect ["Poppy", "Bold"].all(choice => tab.attribute(choice, "aria-pressed") == "true")
  expect tab.is_checked("Click to start, click to stop")
  expect line_count(tab) == 1 and stops(tab, raw)[1..] == shaky_roof().stroke.points()
  tab.click("More steady")
  expect tab.texts(css("output")) == ["30%"]
}

test "each way of comparing shows the lines that it names" {
  tab = open_roof()
  for (choice, shows_raw, shows_steadied) in [
    ("Raw", true, false), ("Steadied", false, true), ("Both", true, true), ("Split", true, true),
  ] {
    tab.click(choice)
    expect tab.is_visible(css(raw)) == shows_raw and tab.is_visible(css(steadied)) == shows_steadied
  }

  tab.type("Where to split", "30")
  expect tab.count(css(".raw-lines.left-of-split, .steadied-lines.right-of-split")) == 2
  expect tab.attribute(css("#left-of-split rect"), "width") == "300"
  expect tab.attribute(css("#right-of-split rect"), "x") == "300"
}

test "a corner that was taken without a pause is counted and ringed as a sharp turn" {
  tab = open_roof()
  hurried = Hand { sway: 0.0, pause_ms: 0.0, slows: false }.draw(straight_sides(roof[1..]))
  tab.store_file(
    "marks/000000002-gable",
    json.encode(Mark { stroke: Frozen.of(hurried), pen: Pen {} }).bytes,
  )
  expect tab.texts(css(".tally span"))[1] == "Corners: 0 pauses, 1 sharp turn"
  expect tab.count(css(".corner")) == 3 and tab.count(css(".corner.paused")) == 2
}

const resting_place = Point(500.0, 400.0)

// The hand is level as far as `resting_place`, where it rests for a second.
fn open_rested(end: Point) -> BrowserTab {
  turns = [Point(100.0, 400.0), resting_place, end]
  open_to_touch_up(marks: [mark_of(walked(turns, rest_ms: 1000.0), 22.0)])
}

fn has_one_pause(tab: BrowserTab) -> Bool {
  are_near(inked_corners(tab, 1), [resting_place], 4.0)
    and tab.count(css(".corner.paused")) == 1
    and tab.texts(css(".tally span"))[1] == "Corners: 1 pause, 0 sharp turns"
}

test "a rest at a gentle turn between long sides is a corner, under both settings with pauses" {
  tab = open_rested(each(Point(800.0, 100.0), Point(828.0, 170.0)))
  for steadiness in ["50", "20", "100"] {
    tab.type("Steadiness", steadiness)
    for corner_mode in ["At pauses and turns", "Only at pauses"] {
      tab.type("Corners", corner_mode)
      expect has_one_pause(tab)
    }

    tab.type("Corners", "None, only curves")
    expect tab.count(css(".corner")) == 0
  }
}

test "a rest at a turn that's within the wobble, or at none, isn't a corner" {
  expect open_rested(each(Point(886.0, 296.0), Point(900.0, 400.0))).count(css(".corner")) == 0
}

test "a rest's corner stays rounded off at every setting, and comes back as a pause" {
  set_time_limit(3m)
  tab = open_rested(Point(800.0, 100.0))
  poke(tab, 300.0, 400.0)
  poke(tab, 500.0, 400.0)
  for corner_mode in ["At pauses and turns", "Only at pauses", "None, only curves"] {
    tab.type("Corners", corner_mode)
    for steadiness in ["20", "100", "50"] {
      tab.type("Steadiness", steadiness)
      expect tab.count(css(".corner")) == 0 and inked_corners(tab, 1).is_empty()
    }
  }

  poke(tab, 500.0, 400.0)
  expect has_one_pause(tab)
}
