// A drawing is saved either as a picture or as its raw points. The picture is for sharing, so it
// leaves the raw points out: they show how someone's hand shakes.
import json { Json }
import markup
import ./mark { Mark }
import ./paths
import ./polyline
import ./sheet
import ./smoothing { Smoothing }

// That's 3,000 times across the sheet.
const most_ink = 3_000_000.0

// A hand seldom goes this far from one point to the next, and a few such leaps do no harm.
const ink_per_point = 100.0
const ink_in_leaps = 100_000.0

pub data Original { smoothing: Smoothing, marks: List<Mark> }
pub Original is Json { is_saved = true }

pub type Unreadable {}

pub fn Original.write(self) -> Text {
  claim json.spells(result, self)

  json.encode(self)
}

pub fn read(text: Str) -> Original {
  // What `write` wrote opens with every point as it was.
  claim every saved: Original {
    if json.spells(text, saved) { succeeds and identical(result, saved) }
  }

  proof maps_go_by_entries()
  json.try_decode<Original>(text) else fail Unreadable {}
}

// Smoothing takes time by the length of the lines, however small their file is.
pub fn Original.may_freeze_page(self) -> Bool {
  points = @marks.sum(drawn => drawn.stroke.samples.size)
  @ink() > min(ink_in_leaps + ink_per_point * F64(points), most_ink)
}

fn Original.ink(self) -> F64 { @marks.sum(drawn => polyline.length(drawn.stroke.points())) }

pub fn Original.picture(self) -> Text {
  lines = @marks.map(drawn => path_element(drawn, @smoothing))
  picture: Html = """
    <svg xmlns="http://www.w3.org/2000/svg" viewBox="0 0 {sheet.width} {sheet.height}">
    <g fill="none" stroke-linecap="round" stroke-linejoin="round">
    {lines}</g>
    </svg>
    """
  picture.text()
}

fn path_element(drawn: Mark, on_sheet: Smoothing) -> Html {
  // The picture has the very path that's proved in `paths`, if that has nothing to escape.
  spec smoothing = drawn.touches.smoothing(on_sheet)
  claim if paths.steadied(drawn.stroke, smoothing, wishes: drawn.touches.wishes) returns whole
      and needs_no_escapes(whole) {
    result.text().ends_with(" d=\"{whole}\"/>\n")
  }

  path =
    paths.steadied(drawn.stroke, drawn.touches.smoothing(on_sheet), wishes: drawn.touches.wishes)
  "<path stroke=\"{drawn.pen.ink.color}\" stroke-width=\"{drawn.pen.nib.width}\" d=\"{path}\"/>\n"
}

spec fn needs_no_escapes(text: Str) -> Bool {
  not text.bytes.any(byte => byte is '<' | '>' | '&' | '"' | '\'' or byte < ' ')
}
