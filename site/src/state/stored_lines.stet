// The lines as the browser keeps them, which are the same in every tab. Only `drawing.make` may
// call `write`, and package.stet lets no other file use anything that's added here.
import storage
import ../rules/changes { Marks }
import ../rules/mark { Mark }
import ./drawing

live saved = storage.records<Mark>("marks", on.outside_change: drawing.forget_history())

pub live all = @saved.all
pub live is_loading = @saved.is_loading

pub fn write(wanted: Marks) {
  needed = changes.writes(@saved.all, wanted)
  for id in needed.removed { @saved.remove(id) }
  for id, drawn in needed.set { @saved.set(id, drawn) }
}
