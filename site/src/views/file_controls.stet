import icons { Icon }
import uploads
import widgets/toasts
import ../rules/drawing_file { Original }
import ../state/demo
import ../state/drawing
import ../state/preferences
import ../state/question

fn on_sheet() -> Original {
  Original { smoothing: preferences.smoothing, marks: drawing.marks() }
}

fn save_picture() {
  Files.download(Files.from_bytes("drawing.svg", "image/svg+xml", on_sheet().picture()))
}

fn save_original() {
  Files.download(Files.from_bytes("drawing.json", "application/json", on_sheet().write()))
}

action open(file: File) {
  queue if running

  text = await Files.read_text(file) else ""
  original = drawing_file.read(text) catch _ {
    toasts.show("That isn’t a file from “Save original”.", kind: :error)
    return
  }

  await until not drawing.is_loading
  demo.stop()
  if not await may_open(original) { return }
  if not drawing.is_blank {
    toasts.show("Opened. Undo brings back the lines that were here.")
  }

  drawing.open(original)
}

fn may_open(original: Original) -> Bool {
  if original.may_freeze_page() {
    await question.may_replace_lines(
      "Open this very large drawing?",
      "Open anyway",
      warning: "It may freeze the page for a long time, now and at each visit until you clear it.",
    )
  } else {
    await question.may_replace_lines("Open this drawing in place of yours?", "Replace mine")
  }
}

pub view FileControls() {
  <section aria-label="Files">
    <button
      class="primary"
      disabled={drawing.is_blank}
      on.click={save_picture()}
      data-tip="An SVG of the steadied lines"
    >
      <Icon name={icons.download}/>
      "Save picture"
    </button>
    <div class="pair">
      <button
        disabled={drawing.is_blank}
        on.click={save_original()}
        data-tip="Your raw points, to open and adjust later"
      >
        "Save original"
      </button>
      <uploads.FileButton
        accept=".json"
        multiple={false}
        on.files={for file in value { open(file) }}
      >
        "Open original"
      </uploads.FileButton>
    </div>
  </section>
}
