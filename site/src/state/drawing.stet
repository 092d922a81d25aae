// The lines on the sheet. They're kept in the browser, and are the same in every tab.
import page
import storage
import ../rules/mark { Mark }

live saved = storage.records<Mark>("marks")

// These are in the order that the lines were drawn.
pub live ids = @saved.all.keys().sorted()
pub live latest = if @ids.last() is some(id) { get(id) } else { none }
pub live is_blank = @ids.is_empty()
pub live is_loading = @saved.is_loading

pub fn get(id: Str) -> Mark? { @saved.all.get(id) }

pub fn add(drawn: Mark) { @saved.set(next_id(), drawn) }

// The number puts the lines in order, and the rest keeps two tabs from choosing the same id.
fn next_id() -> Text {
  number = (@ids.last() else "").cut('-').0.to_int() else 0
  "{(number + 1).zero_pad(9)}-{page.uuid()}"
}
