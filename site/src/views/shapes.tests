import test_tabs { BrowserTab, css }
import ../rules/drawing_file
import ../rules/geometry { Point }
import ../rules/mark { Mark }
import ../rules/smoothing { Smoothing }
import ../testing/drivers {
  choose_file, clear_sheet, drag_through, inked, line_count, open_sheet, open_with, poke,
  saved_picture, stops,
}
import ../testing/examples { fine_brook, frame, ruled }
import ../testing/hands { mark_of, polar, timed }
import ../testing/path_readers { are_near, is_inked, outline_of, pieces_of, points_in }

with test_tabs

// A saved picture of these paths, all in Brook and Fine.
fn picture_of(paths: [Text]) -> Text {
  lines = paths.map(path => "<path stroke=\"#2a6fb0\" stroke-width=\"3\" d=\"{path}\"/>\n").join("")
  """
    <svg xmlns="http://www.w3.org/2000/svg" viewBox="0 0 1000 640">
    <g fill="none" stroke-linecap="round" stroke-linejoin="round">
    {lines}</g>
    </svg>
    """
}

// The paths on the sheet, which have to be the saved picture's too.
fn ink(tab: BrowserTab) -> Text {
  expect saved_picture(tab) == picture_of(inked(tab, "d"))
  inked(tab, "d").join(" ")
}

fn rings(tab: BrowserTab) -> List<Point> {
  List.filled_by(tab.count(css(".corner")), i => {
    ring = css(".corner:nth-of-type({i + 1})")
    points_in("{tab.attribute(ring, "cx") else ""},{tab.attribute(ring, "cy") else ""}")[0]
  })
}

const began = Point(200.0, 100.0)
const finished = Point(184.0, 100.0)
const turns = [Point(300.0, 100.0), Point(300.0, 300.0), Point(100.0, 300.0), Point(100.0, 100.0)]

test "the frame is closed, with its four corners and no more, and that isn't a step" {
  tab = open_with([frame()])
  expect is_inked(ink(tab), finished, began) and are_near(rings(tab), turns, 4.0)
  expect tab.texts(css(".tally span"))
    == ["Last line: 251 points became 5 curves.", "Corners: 4 pauses, 0 sharp turns"]

  // Its ends line up, so closing it reshapes none of its own curves.
  expect pieces_of(ink(tab))[1]
    == "M200,100 C233.19,100.49 266.39,100.97 299.58,101.46"
      + " C299.47,167.34 299.35,233.23 299.23,299.12 C233.23,299.39 167.23,299.65 101.22,299.92"
      + " C100.82,233.93 100.41,167.94 100,101.94 C128,101.3 156,100.65 184,100"
  tab.click("Undo")
  expect line_count(tab) == 0
}

test "the frame stays closed at other settings and after a reload, but its raw points don't" {
  set_time_limit(3m)
  tab = open_with([frame()])
  for (control, choice) in [
    ("Steadiness", "20"), ("Steadiness", "100"), ("Corners", "None, only curves"),
    ("Steadiness", "50"),
  ] {
    tab.type(control, choice)
    expect is_inked(ink(tab), finished, began)
  }

  tab.reload()
  expect is_inked(ink(tab), finished, began)
  picture = saved_picture(tab)
  tab.click("Raw")
  expect stops(tab, ".raw-lines path")[1..] == frame().stroke.points()
  expect tab.is_visible(css(".raw-lines .ink")) and not tab.is_visible(css(".steadied-lines .ink"))

  tab.click("Save original")
  original = (tab.downloads().last() else panic("nothing was saved")).text()
  expect drawing_file.read(original).marks == [frame()] and frame().stroke.samples.size == 251
  clear_sheet(tab)
  choose_file(tab, original)
  expect saved_picture(tab) == picture
}

test "a gap of twice the wobble is closed" {
  expect is_inked(ink(open_with([frame(x: 180.0)])), Point(180.0, 100.0), began)
}

test "a frame whose gap is over twice the wobble is left open" {
  expect saved_picture(open_with([frame(x: 179.0)])) == picture_of([
    "M200,100 C233.14,100.41 266.28,100.81 299.42,101.22 C299.61,167.04 299.81,232.86 300,298.67"
      + " C233.55,298.71 167.1,298.74 100.65,298.78 C100.43,232.95 100.22,167.12 100,101.3"
      + " C126.33,100.86 152.67,100.43 179,100",
  ])
}

test "the same frame is left open under a smaller wobble" {
  expect saved_picture(open_with([frame(size: 4.0)])) == picture_of([
    "M200,100 C233.33,100.3 266.67,100.59 300,100.89 C299.79,167.23 299.58,233.58 299.38,299.92"
      + " C232.96,299.83 166.55,299.74 100.13,299.65 C100.12,233.16 100.1,166.68 100.08,100.19"
      + " C128.05,100.13 156.03,100.06 184,100",
  ])
}

test "a circle is closed, with no ring" {
  points = List.filled_by(119, i => Point(600.0, 300.0) + polar(150.0, F64(3 * i)))
  tab = open_with([mark_of(timed(points, ms_apart: 32.0), 10.0, pen: fine_brook)])
  expect is_inked(ink(tab), Point(749.8, 292.1), Point(749.8, 292.1)) and rings(tab).is_empty()
}

// Its radius is 150 for the first half, and then grows evenly by `growth`.
fn widening_circle(growth: F64) -> Mark {
  points = List.filled_by(121, i => {
    Point(600.0, 300.0) + polar(150.0 + growth * F64(max(i - 60, 0)) / 60.0, 3.0 * F64(i))
  })

  mark_of(timed(points, ms_apart: 32.0), 10.0, pen: fine_brook)
}

test "a shape's path has its join and its tail, but the tally counts neither" {
  tab = open_with([widening_circle(8.0)])
  expect tab.texts(css(".tally span"))[0] == "Last line: 121 points became 4 curves."
  expect ink(tab)
    == "M750,300 C750.41,286 754.42,271.26 749.97,257.98"
      + " M750,300 C747.63,380.07 678.68,449.56 597.72,448.24"
      + " C516.75,446.92 449.59,375.84 451.58,295.12 C453.58,214.4 523.4,146.66 604.39,147.76"
      + " C671.72,148.68 729.24,196.16 749.97,257.98 C754.5,271.5 758.42,285.75 758,300"
}

test "a circle that ends beside its start is smooth all round, and reaches both ends" {
  growth = each(4.0, 8.0)
  tab = open_with([widening_circle(growth)])
  for steadiness in ["20", "50", "100"] {
    tab.type("Steadiness", steadiness)
    path = ink(tab)
    expect outline_of(path).is_smooth() and rings(tab).is_empty()
    expect path.starts_with("M750,300 ") and path.ends_with(" {750.0 + growth},300")
  }
}

test "a circle that shakes within its wobble closes smoothly at a low Steadiness" {
  points = List.filled_by(352, i => {
    Point(500.0, 320.0) + polar(150.0 + 8.0 * F64(30 * i).to_radians().sin(), F64(i))
  })

  tab = open_with([mark_of(timed(points), 20.0, pen: fine_brook)])
  for corner_mode in ["At pauses and turns", "None, only curves"] {
    tab.type("Corners", corner_mode)
    for steadiness in ["20", "25"] {
      tab.type("Steadiness", steadiness)
      path = ink(tab)
      expect outline_of(path).is_smooth(within: 40)
      expect path.starts_with("M650,320 ") and path.ends_with(" 656.05,295.28")
    }
  }
}

const center = Point(500.0, 300.0)

fn small_circle() -> Mark {
  mark_of(timed(List.filled_by(101, i => center + polar(12.0, 3.6 * F64(i)))), 4.0, pen: fine_brook)
}

test "the controls don't show that a small circle is steadied less" {
  set_time_limit(3m)
  tab = open_with([small_circle()], smoothing: Smoothing { steadiness: 100 })
  tab.press("t")
  poke(tab, 488.0, 300.0)
  expect tab.texts(css("output")) == ["100%"] and tab.is_disabled("Back to automatic")
  expect tab.texts(css(".tally span"))[0] == "Chosen line: 101 points became 3 curves."
}

test "a small circle stays a smooth ring at every Steadiness" {
  tab = open_with([small_circle()])
  for steadiness in 20..=100 by 5 {
    tab.type("Steadiness", "{steadiness}")
    outline = outline_of(inked(tab, "d")[0])
    expect outline.is_ring(center, 12.0, 12.0) and outline.is_smooth()
  }

  expect outline_of(ink(tab)).is_ring(center, 12.0, 12.0)
}

test "a box is closed at its first corner, which gets no ring" {
  box = ruled([(100.0, 100.0), (300.0, 100.0), (300.0, 300.0), (100.0, 300.0), (100.0, 116.0)])
  tab = open_with([box])
  expect is_inked(ink(tab), Point(100.0, 116.0), Point(100.0, 100.0))
  expect are_near(rings(tab), turns[..3], 4.0)
  first_corner = outline_of(ink(tab)).joints()[1]
  expect first_corner.tip == Point(100.0, 100.0) and first_corner.degrees().is_near(90.0, 2.0)
}

test "a press on a box's first corner changes nothing, and says why" {
  set_time_limit(3m)
  box = ruled([(100.0, 100.0), (300.0, 100.0), (300.0, 300.0), (100.0, 300.0), (100.0, 116.0)])
  tab = open_with([box])
  before = ink(tab)
  tab.press("t")
  for _ in 0..2 { poke(tab, 100.0, 100.0) }
  expect tab.is_visible("The place where a shape closes can’t be touched up.")
  expect ink(tab) == before and tab.is_disabled("Back to automatic")
  poke(tab, 200.0, 100.0)
  expect tab.is_visible("No corner there: that turn is within this line’s wobble.")
}

test "a dab isn't closed, and two lines aren't joined" {
  tab = open_with([
    ruled([(500.0, 500.0), (530.0, 500.0), (530.0, 520.0), (510.0, 510.0)]),
    ruled([(100.0, 500.0), (300.0, 500.0)]),
    ruled([(316.0, 500.0), (500.0, 500.0)]),
  ])

  expect not is_inked(ink(tab), Point(308.0, 500.0), Point(308.0, 500.0))
  expect saved_picture(tab) == picture_of([
    "M500,500 C509.91,500.58 519.82,501.17 529.73,501.75 C528.62,507.48 527.51,513.22 526.4,518.95"
      + " C520.94,515.97 515.47,512.98 510,510",
    "M100,500 C166.67,500 233.33,500 300,500",
    "M316,500 C377.33,500 438.67,500 500,500",
  ])
}

test "the whole outline takes a new pen, is erased, and comes back closed" {
  set_time_limit(3m)
  tab = open_with([frame()])
  tab.press("t")
  poke(tab, 300.0, 200.0)
  for label in ["Poppy", "Bold"] { tab.click(label) }
  [path] = inked(tab, "d") else panic("one path has it all")
  expect is_inked(path, finished, began)
  expect inked(tab, "stroke") == ["#c22f3c"] and inked(tab, "stroke-width") == ["10"]
  expect saved_picture(tab).contains(`<path stroke="#c22f3c" stroke-width="10" d="` + path + `"`)

  tab.press("e")
  poke(tab, 300.0, 200.0)
  expect tab.count(css(".ink")) == 0
  tab.click("Undo")
  expect inked(tab, "d") == [path]
}

test "a shape that's just been drawn is closed, and one Undo takes it all away" {
  set_time_limit(3m)
  tab = open_sheet()
  drag_through(tab, [began] + turns + [Point(190.0, 100.0)])
  expect is_inked(inked(tab, "d")[0], Point(190.0, 100.0), began)
  tab.click("Undo")
  expect tab.count(css(".ink")) == 0
}

test "a press on a wide join chooses its shape, and another puts no ring there" {
  set_time_limit(3m)
  tab = open_with([frame(x: 140.0, size: 30.0)])
  before = (ink(tab), tab.count(css(".corner")))
  tab.press("t")
  for _ in 0..2 { poke(tab, 170.0, 100.0) }
  expect tab.is_visible("Line 1 is chosen.") and (ink(tab), tab.count(css(".corner"))) == before
}

test "a press in a shape's gap erases it only where its join is shown" {
  set_time_limit(3m)
  tab = open_with([frame(x: 140.0, size: 30.0)])
  tab.press("e")
  for view in ["Raw", "Split"] {
    tab.click(view)
    poke(tab, 170.0, 100.0)
    expect line_count(tab) == 1
  }

  tab.type("Where to split", "10")
  poke(tab, 170.0, 100.0)
  expect line_count(tab) == 0
}
