// The lines as the browser keeps them, which are the same in every tab. app.stet says who may
// call `write`, and package.stet lets no other file use anything that's added here.
import storage
import ../rules/changes { Marks }
import ../rules/mark { Mark }
import ./drawing

live saved = storage.records<Mark>("marks", on.outside_change: drawing.forget_history())

pub live all = @saved.all
pub live is_loading = @saved.is_loading

// The ids that have been written since everything was last on disk.
var written = Set<Text>()

// The lines that may not be on disk as they are now. One that has been removed is none.
pub fn unstored() -> Map<Text, Mark?> {
  var lines = Map<Text, Mark?>()
  if @saved.is_saved { return lines }
  for id in @written { lines[id] = @saved.all.get(id) }
  lines
}

pub fn write(wanted: Marks) {
  needed = changes.writes(@saved.all, wanted)
  if @saved.is_saved { @written = Set<Text>() }
  for id in needed.removed + needed.set.keys() { @written.add(id) }
  for id in needed.removed { @saved.remove(id) }
  for id, drawn in needed.set { @saved.set(id, drawn) }
}
