import test_tabs { css, open_tab }
import ./helpers { drag_through, zigzag_along_plank }

with test_tabs

test "tracing the plank measures the wobble, in the screen's pixels" {
  set_time_limit(3m)
  tab = open_tab("/")
  tab.resize(each(1400, 600), 900)
  drag_through(tab, zigzag_along_plank())
  [size, degrees] = tab.texts(css(".wobble dd")) else panic("two figures")
  pixels_per_unit = tab.bounding_box(css(".surface")).width / 1000.0
  measured = size.replace(" px", "").to_float() else panic("a number")
  expect (measured / pixels_per_unit).is_near(20.0, 3.0)
  expect degrees == "19°"

  // The next visit goes straight to the sheet.
  tab.reload()
  expect tab.is_visible("Draw anything") and tab.texts(css(".wobble dd")) == [size, degrees]
}

test "a trace that stops short says so, and the next try works" {
  set_time_limit(3m)
  tab = open_tab("/")
  drag_through(tab, zigzag_along_plank()[..20])
  expect tab.has_text(css(".alert"), "didn’t cross the whole plank")
  expect not tab.is_visible("Start drawing")
  drag_through(tab, zigzag_along_plank())
  expect tab.count(css(".alert")) == 0 and tab.is_visible("Start drawing")
}

test "both screens fit a phone" {
  tab = open_tab("/")
  tab.resize(340, 700)
  expect not tab.overflows_horizontally(css("html"))
  tab.click("Skip for now")
  expect not tab.overflows_horizontally(css("html"))
}
