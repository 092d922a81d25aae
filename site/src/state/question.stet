// Asks before the lines on the sheet are replaced.
import widgets/dialog
import ./bounce
import ./drawing

// With no lines to lose and no `warning`, there's nothing to ask.
pub fn may_replace_lines(title: Str, accept: Str, warning: Str = "") -> Bool {
  loop {
    if not drawing.has_lines() and warning == "" { return true }
    going = drawing.ids
    loss = if going.is_empty() { "" } else { "{going.size.with_noun("line", "lines")} would go." }
    detail = "{loss} {warning}"
    is_wanted =
      await dialog.confirm(title, detail: detail.trim(), accept: accept, is_destructive: true)
    bounce.ignore_near_latest_press()
    if not is_wanted { return false }

    // Another tab may have drawn meanwhile, and the yes wasn't to that.
    if drawing.ids == going { return true }
  }
}
