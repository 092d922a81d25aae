import icons { Icon }
import ../rules/smoothing { CornerMode }
import ../rules/wheel { least_steadiness }
import ../state/drawing
import ../state/touch_up

const nudge = 10

// A slider is hard for a shaky hand, so it has a button at each end.
pub view SmoothingControls() {
  live steadiness: Int = touch_up.smoothing.steadiness
  var held_line: Text? = none

  // If a line is let go partway through a drag, the rest of that isn't meant for the sheet.
  fn slide_to(percent: Int) {
    if @held_line is not none and @held_line != touch_up.chosen_id { return }
    touch_up.set_steadiness(percent, is_dragged: true)
  }

  fn end_drag() {
    @held_line = none
    drawing.end_drag()
  }

  <section>
    <h2>"Steadiness" <output>"{@steadiness}%"</output></h2>
    <div class="slider">
      <button
        aria-label="Less steady"
        disabled={@steadiness == least_steadiness}
        on.click={touch_up.set_steadiness(@steadiness - nudge)}
      >
        <Icon name={icons.minus}/>
      </button>
      <input
        type="range"
        aria-label="Steadiness"
        min={least_steadiness}
        max="100"
        step="5"
        value={@steadiness}
        on.pointerdown={if event.button == 0 { @held_line = touch_up.chosen_id }}
        on.input={slide_to(value)}
        on.change={end_drag()}
        on.pointerup={end_drag()}
        on.pointercancel={end_drag()}
        on.blur={end_drag()}
      />
      <button
        aria-label="More steady"
        disabled={@steadiness == 100}
        on.click={touch_up.set_steadiness(@steadiness + nudge)}
      >
        <Icon name={icons.plus}/>
      </button>
    </div>
    <label>
      "Corners"
      <select value={touch_up.smoothing.corner_mode} on.change={touch_up.set_corner_mode(value)}>
        for corner_mode in CornerMode.all {
          <option value={corner_mode.name}>{corner_mode.label}</option>
        }
      </select>
    </label>
  </section>
}
