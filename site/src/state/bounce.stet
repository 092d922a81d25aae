// A question comes and goes under a finger that may be about to press again. This keeps such a
// bounce from answering it, or from landing on whatever was behind it.
import browser

// A shaky finger often clicks twice, so presses that are closer together than this count as one.
pub const bounce_ms = 300

// A hand moves no farther than this as it bounces.
const bounce_pixels = 44.0

// The latest press, if it was a pointer's. It's judged as it begins, since it may be held a while.
var latest_pointer: browser.PointerEvent? = none
var is_latest_ignored = false

// Bounces are looked for near this press, or anywhere if it's none.
var origin: browser.PointerEvent? = none

pub fn ignore_anywhere() {
  @is_latest_ignored = true
  watch(none)
}

pub fn ignore_near_latest_press() {
  if @latest_pointer is some(pressed) { watch(pressed) } else { watch.stop() }
}

action watch(near: browser.PointerEvent?) {
  restart if running

  @origin = near
  await sleep(Duration.from_ms(bounce_ms))
}

fn is_bounce(pointer: browser.PointerEvent?) -> Bool {
  if not watch.running { return false }
  first = @origin else return true
  next = pointer else return false
  (next.client_x - first.client_x).hypot(next.client_y - first.client_y) <= bounce_pixels
}

fn judge(pointer: browser.PointerEvent?) {
  @latest_pointer = pointer
  @is_latest_ignored = is_bounce(pointer)
}

fn swallow(event: browser.Event) {
  event.prevent_default()
  event.stop_propagation()
}

fn hear_pointer(down: browser.PointerEvent) {
  judge(down)
  if @is_latest_ignored { swallow(down) }
}

// Only the keys that press a button are ignored, so Escape always works.
fn hear_key(down: browser.KeyboardEvent) {
  if not down.repeat { judge(none) }
  if @is_latest_ignored and down.key is ("Enter" | " ") { swallow(down) }
}

// A screen reader's click comes with no press.
fn hear_click(click: browser.PointerEvent) {
  if click.detail == 0 { judge(none) }
  if @is_latest_ignored { swallow(click) }
}

task listen {
  window.on_pointerdown(down => hear_pointer(down), capture: true)
  window.on_keydown(down => hear_key(down), capture: true)
  window.on_click(click => hear_click(click), capture: true)

  // This is the event that would move the focus.
  window.on_mousedown(down => if @is_latest_ignored { swallow(down) }, capture: true)
}
