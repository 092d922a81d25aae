import json
import test_tabs { BrowserTab, css }
import ../helpers { are_near, open_sheet, roof, shaky_roof, stops, store_roof }
import ../rules/shaky_hand { Hand, straight_sides }

with test_tabs

const steadied = ".steadied-lines .ink"
const raw = ".raw-lines path"

fn open_roof() -> BrowserTab {
  tab = open_sheet()
  store_roof(tab)
  tab
}

test "the steadied line, its rings and its tally are those of the roof that was meant" {
  tab = open_roof()
  expect are_near(stops(tab, steadied), roof, 8.0)
  expect tab.count(css(".corner.paused")) == 2 and tab.count(css(".corner")) == 2
  ring_y = tab.attribute(css(".corner:last-of-type"), "cy") else ""
  expect (ring_y.to_float() else 0.0).is_near(stops(tab, steadied)[2].y, 0.01)
  expect tab.texts(css(".tally span")) == [
    "Last line: {shaky_roof().stroke.samples.size} points became 3 curves.",
    "Corners: 2 pauses, 0 sharp turns",
  ]
}

test "smoothing reshapes a line but not its ends or its raw points, and can be put back" {
  tab = open_roof()
  hand = shaky_roof().stroke
  before = tab.attribute(css(steadied), "d")
  saved = tab.stored_file("marks/000000001-roof")
  for (control, choice) in [
    ("Steadiness", "0"),
    ("Corners", "None, only curves"),
    ("Steadiness", "100"),
  ] {
    tab.type(control, choice)
    expect tab.attribute(css(steadied), "d") != before
    expect stops(tab, steadied).first() == hand.start()
      and stops(tab, steadied).last() == hand.end()
    expect stops(tab, raw)[1..] == hand.points()
  }

  expect tab.count(css(".corner")) == 0
  tab.reload()
  tab.click("Skip for now")
  expect tab.texts(css("output")) == ["100%"]
  tab.type("Steadiness", "50")
  tab.type("Corners", "At pauses and turns")
  expect tab.attribute(css(steadied), "d") == before
  expect saved is not none and tab.stored_file("marks/000000001-roof") == saved
}

test "the buttons step the steadiness, and stop at its ends" {
  tab = open_sheet()
  tab.click("Less steady")
  expect tab.texts(css("output")) == ["40%"]
  tab.type("Steadiness", "95")
  tab.click("More steady")
  expect tab.texts(css("output")) == ["100%"] and tab.is_disabled("More steady")
}

test "each way of comparing shows the lines that it names" {
  tab = open_roof()
  for (choice, shows_raw, shows_steadied) in [
    ("Raw", true, false), ("Steadied", false, true), ("Both", true, true), ("Split", true, true),
  ] {
    tab.click(choice)
    expect tab.is_visible(css(raw)) == shows_raw and tab.is_visible(css(steadied)) == shows_steadied
  }

  tab.type("Where to split", "30")
  expect tab.count(css(".raw-lines.left-of-split, .steadied-lines.right-of-split")) == 2
  expect tab.attribute(css("#left-of-split rect"), "width") == "300"
  expect tab.attribute(css("#right-of-split rect"), "x") == "300"
}

test "a corner that was taken without a pause is counted and ringed as a sharp turn" {
  tab = open_roof()
  hurried = Hand { sway: 0.0, pause_ms: 0.0, slows: false }.draw(straight_sides(roof[1..]))
  tab.store_file(
    "marks/000000002-gable",
    json.encode(Mark { stroke: Frozen.of(hurried), pen: Pen {} }).bytes,
  )
  expect tab.texts(css(".tally span"))[1] == "Corners: 0 pauses, 1 sharp turn"
  expect tab.count(css(".corner")) == 3 and tab.count(css(".corner.paused")) == 2
}
