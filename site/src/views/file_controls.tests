import test_tabs { css }
import ../testing/drivers {
  answer, choose_file, clear_sheet, drag_through, draw_level, line_count, open_sheet, saved_picture,
  shown_smoothing, stops, store_roof,
}
import ../testing/examples {
  curves_only_original, shaky_roof, very_large_original, zigzag_along_plank,
}

with test_tabs

test "the saved picture has the steadied line that the sheet has, even while Raw is showing" {
  tab = open_sheet()
  expect tab.is_disabled("Save picture") and tab.is_disabled("Save original")
  store_roof(tab)
  tab.type("Steadiness", "20")
  shown = tab.attribute(css(".steadied-lines .ink"), "d") else panic("no line")
  tab.click("Raw")
  tab.click("Save picture")
  expect tab.downloads().map(file => file.name) == ["drawing.svg"]
  expect tab.downloads()[0].text().contains(`stroke="#8a3f8f" stroke-width="10" d="` + shown + `"`)
}

test "an original brings back its raw points and its smoothing, in place of what was there" {
  tab = open_sheet()
  store_roof(tab)
  tab.type("Steadiness", "20")
  tab.click("Save original")
  tab.type("Steadiness", "90")
  tab.type("Corners", "None, only curves")
  clear_sheet(tab)
  for _ in 0..2 { choose_file(tab, tab.downloads()[0].body) }
  answer(tab, "Replace mine")
  expect line_count(tab) == 1 and tab.texts(css("output")) == ["20%"]
  expect tab.count(css(".corner")) == 2
  expect stops(tab, ".raw-lines path")[1..] == shaky_roof().stroke.points()
}

test "opening can be undone, and a wrong file changes nothing" {
  tab = open_sheet()
  store_roof(tab)
  choose_file(tab, "a shopping list")
  expect tab.is_visible("That isn’t a file from “Save original”.") and line_count(tab) == 1
  choose_file(tab, `{"smoothing":{},"marks":[]}`)
  answer(tab, "Replace mine")
  expect line_count(tab) == 0
  tab.click("Undo")
  expect line_count(tab) == 1
}

test "undoing an opening gives back the very picture, and Redo the opened one" {
  tab = open_sheet()
  store_roof(tab)
  tab.type("Steadiness", "80")
  expect tab.count(css(".corner.paused")) == 2
  tab.click("Save picture")
  choose_file(tab, curves_only_original())
  answer(tab, "Replace mine")
  tab.click("Save picture")

  tab.click("Undo")
  expect shown_smoothing(tab) == "80% pauses_and_turns"
  tab.click("Save picture")
  tab.click("Redo")
  expect shown_smoothing(tab) == "30% nothing"
  tab.click("Save picture")
  [mine, opened, undone, redone] = tab.downloads().map(file => file.body) else panic("four files")
  expect undone == mine and redone == opened and opened != mine
}

test "only the step that opened takes the smoothing with it, as that stood when it was undone" {
  set_time_limit(3m)
  tab = open_sheet()
  for y in [100.0, 200.0, 300.0] { draw_level(tab, y) }
  tab.type("Steadiness", "80")
  choose_file(tab, curves_only_original())
  answer(tab, "Replace mine")
  tab.type("Steadiness", "60")
  draw_level(tab, 400.0)
  for (button, lines, smoothing) in [
    ("Undo", 1, "60% nothing"),
    ("Undo", 3, "80% pauses_and_turns"),
    ("Redo", 1, "60% nothing"),
  ] {
    tab.click(button)
    expect line_count(tab) == lines and shown_smoothing(tab) == smoothing
  }
}

test "a very large original opens only if the person says so" {
  set_time_limit(3m)
  tab = open_sheet()
  choose_file(tab, very_large_original())
  expect line_count(tab) == 0
  (button, lines) = each(("Cancel", 0), ("Open anyway", 1))
  tab.click(button)
  expect line_count(tab) == lines
}

// A shaky line that was drawn with far too small a wobble, so that any other would reshape it.
const old_original: [u8] = embed "golden/original.json"
const old_picture: [u8] = embed "golden/picture.svg"

test "a stored measurement stands until the next, and an original keeps its picture after it" {
  set_time_limit(3m)
  tab = open_sheet()
  tab.store(:local, "preferences", `{"measured":{"size":2,"degrees":0}}`)
  tab.reload()
  expect tab.texts(css(".wobble dd")) == ["2.0 px", "0°"]
  choose_file(tab, old_original)
  tab.click("Save picture")

  tab.click("Back to the plank")
  drag_through(tab, zigzag_along_plank())
  tab.click("Start drawing")
  expect tab.texts(css(".wobble dd"))[0] != "2.0 px"
  tab.click("Save picture")

  clear_sheet(tab)
  choose_file(tab, old_original)
  tab.click("Save picture")
  expect tab.downloads().map(file => file.text()) == List.filled(3, old_picture.utf8_lossy())
}

test "an original's finest digits reach the ends of the line that's shown and saved" {
  tab = open_sheet()
  samples = `[{"x":100.004,"y":1e-7,"ms":0},{"x":399.99876543210985,"y":-0.005,"ms":900}]`
  stroke = `{"samples":` + samples + `,"wobble":{"size":8,"degrees":20}}`
  choose_file(tab, `{"smoothing":{},"marks":[{"pen":{},"stroke":` + stroke + `}]}`)
  path = "M100.004,1e-7 C200,0 300,0 399.99876543210985,-0.005"
  expect tab.attribute(css(".steadied-lines .ink"), "d") == path
  expect tab.attribute(css(".raw-lines path"), "d")
    == "M100.004,1e-7 L100.004,1e-7 L399.99876543210985,-0.005"
  tab.click("Save picture")
  expect tab.downloads()[0].text().contains(` d="` + path + `"`)
}

test "the example in README.md gives what it says" {
  roof_file = `{"smoothing": {}, "marks": [{"pen": {}, "stroke": {`
    + `"wobble": {"size": 8, "degrees": 20}, "samples": [`
    + `{"x": 100, "y": 300, "ms": 0}, {"x": 168, "y": 236, "ms": 30}, `
    + `{"x": 232, "y": 165, "ms": 60}, {"x": 300, "y": 100, "ms": 90}, `
    + `{"x": 335, "y": 132, "ms": 120}, {"x": 365, "y": 168, "ms": 150}, `
    + `{"x": 435, "y": 232, "ms": 180}, {"x": 500, "y": 300, "ms": 210}]}}]}`
  tab = open_sheet()
  choose_file(tab, roof_file)
  expect tab.texts(css(".tally span"))
    == ["Last line: 8 points became 2 curves.", "Corners: 0 pauses, 1 sharp turn"]
  path = "M100,300 C166.39,233.6 232.77,167.2 299.16,100.81 C366.11,167.2 433.05,233.6 500,300"
  expect saved_picture(tab).lines()[2]
    == `<path stroke="#26332c" stroke-width="5" d="` + path + `"/>`
}
