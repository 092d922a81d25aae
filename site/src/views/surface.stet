// Something to draw on. It turns a pointer's events into a stroke, and shows the barrow meanwhile.
import browser
import page
import ../rules/barrow { Barrow }
import ../rules/geometry { Point }
import ../rules/mark { Pen }
import ../rules/paths
import ../rules/sheet
import ../rules/stroke { Sample, Stroke }
import ../rules/wheel { Steadiness }
import ../state/bounce
import ../state/preferences
import ../state/tools { Spot }
import ./barrow_picture { BarrowPicture }

// `units_per_pixel` is how large the screen's pixels were on the sheet.
pub data Finished { stroke: Stroke, units_per_pixel: F64 }

// One that `is_latched` goes on after the button is let go, until the next press.
data Gesture {
  barrow: Barrow,
  pointer: Int,
  began_ms: F64,
  latest_ms: F64,
  units_per_pixel: F64,
  is_latched: Bool,
}

const bounce_ms = F64(bounce.bounce_ms)

// A gaming mouse's thousand points a second would only cost time and space.
const least_ms_between_bundled = 4.0

fn latches(event: PointerEvent) -> Bool {
  preferences.latches and not event.touch and not event.pen
}

fn browser_event(event: PointerEvent) -> browser.PointerEvent? {
  browser.event_of(event.handle)?.as<browser.PointerEvent>()
}

fn is_hovering(event: PointerEvent) -> Bool {
  pointer = browser_event(event) else return false

  // A pen may report its side button in place of its tip, but a mouse draws only with its first.
  held = if event.pen { pointer.buttons } else { pointer.buttons & 1 }
  held == 0 and not event.touch
}

fn is_off_surface(event: browser.PointerEvent) -> Bool {
  event.target?.as<browser.Element>()?.closest(".surface") is none
}

// Where a pointer was, in the sheet's units, and when.
data Step { pointer: Int, place: Point, ms: F64 }

fn step_of(event: PointerEvent) -> Step {
  place = Point(event.x, event.y) * (sheet.width / event.width)
  Step { pointer: event.id, place, ms: event.time_stamp }
}

// The browser's own events are measured from the window's corner.
fn step_in_window(event: browser.PointerEvent) -> Step {
  box = page.rect(".surface") else panic("a pointer is followed only while its surface is drawn")
  place = Point(event.client_x - box.x, event.client_y - box.y) * (sheet.width / box.width)
  Step { pointer: event.pointer_id, place, ms: event.time_stamp }
}

fn spot_of(event: PointerEvent) -> Spot {
  Spot { place: step_of(event).place, units_per_pixel: sheet.width / event.width }
}

// While it takes no ink, it reports each move as `aim` and each press as `poke`. That's a press and
// not a click, since a shaky hand may have moved away before letting go.
pub view Surface(
  label: Str,
  pen: Pen,
  steadiness: Steadiness,
  takes_ink: Bool = true,
  children: view(),
  on.finish: Finished,
  on.aim: Spot,
  on.poke: Spot,
) {
  var gesture: Gesture? = none
  var latest_press_ms = -bounce_ms
  var latest_poke_ms = -bounce_ms

  fn press(event: PointerEvent) {
    if event.button != 0 or event.time_stamp - @latest_poke_ms < bounce_ms { return }
    if latches(event) and event.time_stamp - @latest_press_ms < bounce_ms { return }
    @latest_press_ms = event.time_stamp

    if @gesture?.pointer == event.id {
      if @gesture?.is_latched == true { return finish_at(step_of(event)) }

      // This pointer seems to be down already, so its release was lost.
      finish()
    }

    if @gesture is not none { return }
    if takes_ink { return begin(event) }
    @latest_poke_ms = event.time_stamp
    on.poke(spot_of(event))
  }

  fn begin(event: PointerEvent) {
    Spot { place, units_per_pixel } = spot_of(event)
    wobble = preferences.hand_wobble.scaled(units_per_pixel)
    @gesture = Gesture {
      barrow: Barrow(place, wobble, steadiness),
      pointer: event.id,
      began_ms: event.time_stamp,
      latest_ms: event.time_stamp,
      units_per_pixel,
      is_latched: latches(event),
    }
  }

  fn move(event: PointerEvent) {
    if not takes_ink { on.aim(spot_of(event)) }

    // If a held line's button is up, its release was lost, and the hand has since moved on.
    if is_held_by(event) and is_hovering(event) { return finish() }
    if browser_event(event) is some(moved) { catch_up_with(moved) }
    follow(step_of(event))
  }

  // The browser sends one move for each frame, however slow, and bundles the earlier ones with it.
  // An older browser, or a page without https, can't list those.
  fn catch_up_with(moved: browser.PointerEvent) {
    if @gesture?.pointer != moved.pointer_id { return }
    bundled = moved.get_coalesced_events() catch _ { return }
    for earlier in bundled {
      due_ms = (@gesture?.latest_ms else return) + least_ms_between_bundled
      if due_ms <= earlier.time_stamp < moved.time_stamp { follow(step_in_window(earlier)) }
    }
  }

  fn is_held_by(event: PointerEvent) -> Bool {
    @gesture?.pointer == event.id and @gesture?.is_latched == false
  }

  fn follow(step: Step) {
    if edit @gesture is some(gesture) and gesture.pointer == step.pointer {
      gesture.barrow.follow(Sample(step.place, step.ms - gesture.began_ms))
      gesture.latest_ms = step.ms
    }
  }

  fn release(event: PointerEvent) {
    if is_held_by(event) { finish_at(step_of(event)) }
  }

  fn finish_at(step: Step) {
    follow(step)
    finish()
  }

  fn finish() {
    ended = @gesture.take() else return
    on.finish(Finished { stroke: ended.barrow.stroke, units_per_pixel: ended.units_per_pixel })
  }

  task let_time_pass {
    run while @gesture is not none

    loop {
      now = await Window.next_frame()
      if edit @gesture is some(gesture) { gesture.barrow.wait_until(now - gesture.began_ms) }
    }
  }

  // With its button up, a pointer's events no longer come to the surface from beyond its edge.
  task follow_latched_off_surface {
    run while @gesture?.is_latched == true

    window.on_pointermove(moved => {
      if is_off_surface(moved) {
        catch_up_with(moved)
        follow(step_in_window(moved))
      }
    })

    // Finishing may change the layout, which at the press would move a button from under its click.
    window.on_pointerup(lifted => {
      if is_off_surface(lifted) and lifted.button == 0 { finish_at(step_in_window(lifted)) }
    })
  }

  // A line that's interrupted is kept, as far as it had got.
  task finish_if_window_is_left {
    run while @gesture is not none

    await Window.wait_for(["blur"])
    finish()
  }

  // A control may save the drawing, or take this surface away, so it has to come second.
  task finish_before_any_control {
    run while @gesture is not none

    window.on_click(click => if is_off_surface(click) { finish() }, capture: true)
  }

  // Whichever way the browser's question is answered, the line is kept as far as it had got.
  task finish_before_page_goes {
    run while @gesture is not none

    window.on_beforeunload(leaving => {
      leaving.prevent_default()
      finish()
    })
  }

  task drop_on_escape {
    run while @gesture is not none

    await Window.wait_for_key("Escape")
    @gesture = none
  }

  <svg
    class="surface"
    viewBox="0 0 {sheet.width} {sheet.height}"
    role={if takes_ink { "img" } else { "group" }}
    aria-label={label}
    on.pointerdown={press(event)}
    on.pointermove={move(event)}
    on.pointerup={release(event)}
    on.pointercancel={if @gesture?.pointer == event.id { finish() }}
    on.contextmenu={if @gesture is not none { event.prevent_default() }}
  >
    children()
    if @gesture is some(gesture) { <Draft rolling={gesture.barrow} pen={pen}/> }
  </svg>
}

// A line that's still being drawn.
pub view Draft(rolling: Barrow, pen: Pen) {
  <g class="draft" style.color={pen.ink.color}>
    <path class="raw" d={paths.through(rolling.stroke.points())}/>
    <path
      class="ink"
      stroke="currentColor"
      stroke-width={pen.nib.width}
      d={paths.through(rolling.ink.map(point => point.rounded()))}
    />
    <BarrowPicture
      wheel={rolling.wheel}
      heading={rolling.heading}
      length={rolling.handle}
      is_set_down={rolling.is_set_down}
    />
  </g>
}
