// What the toolbar's buttons and the keyboard can both do to the drawing.
import widgets/shortcuts { Keys }
import ./bounce
import ./demo
import ./drawing
import ./question
import ./tools
import ./touch_up

pub table Command | label: Str | keys: Keys    | tip: Str {
  undo            | "Undo"     | "mod+z"       | "Undo (Ctrl or ⌘ + Z)"
  redo            | "Redo"     | "mod+shift+z" | "Redo (Ctrl or ⌘ + Shift + Z)"
  touch_up        | "Touch up" | "t"           | "Press on a line to change it alone (T)"
  erase           | "Erase"    | "e"           | "Press on a line to remove it (E)"
  clear           | "Clear"    | ""            | "Remove every line. Undo brings them back."
}

pub fn Command.is_possible(self) -> Bool {
  match self {
    :undo => drawing.can_undo
    :redo => drawing.can_redo
    :touch_up | :erase | :clear => not drawing.is_blank
  }
}

pub fn Command.run(self) {
  demo.stop()
  if not @is_possible() { return }
  match self {
    :undo => drawing.step_back()
    :redo => drawing.step_forward()
    :touch_up => tools.toggle(:touch_up)
    :erase => tools.toggle(:eraser)
    :clear => ask_to_clear()
  }
}

action ask_to_clear() {
  skip if running

  bounce.ignore_anywhere()
  if await question.may_replace_lines("Clear the sheet?", "Clear the sheet") { drawing.clear() }
}

var listener = shortcuts.Listener()

pub fn press(event: KeyEvent) {
  if event.key == "Escape" { return touch_up.let_go() }
  choices = Command.all.map(id => shortcuts.Command { id, label: id.label, keys: id.keys })
  command = @listener.press(event, choices) else return

  // A held key would flick a tool on and off.
  if not (event.repeat and command is (:touch_up | :erase)) { command.run() }
}
