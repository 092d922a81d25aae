import icons { Icon }
import ../rules/corners { Cues }
import ../rules/wheel { least_steadiness }
import ../state/preferences

const nudge = 10

// A slider is hard for a shaky hand, so it has a button at each end.
pub view SmoothingControls() {
  live steadiness: Int = preferences.smoothing.steadiness

  <section>
    <h2>"Steadiness" <output>"{@steadiness}%"</output></h2>
    <div class="slider">
      <button
        aria-label="Less steady"
        disabled={@steadiness == least_steadiness}
        on.click={preferences.set_steadiness(@steadiness - nudge)}
      >
        <Icon name={icons.minus}/>
      </button>
      <input
        type="range"
        aria-label="Steadiness"
        min={least_steadiness}
        max="100"
        step="5"
        value={@steadiness}
        on.input={preferences.set_steadiness(value)}
      />
      <button
        aria-label="More steady"
        disabled={@steadiness == 100}
        on.click={preferences.set_steadiness(@steadiness + nudge)}
      >
        <Icon name={icons.plus}/>
      </button>
    </div>
    <label>
      "Corners"
      <select value={preferences.smoothing.cues} on.change={preferences.set_cues(value)}>
        for cues in Cues.all { <option value={cues.name}>{cues.label}</option> }
      </select>
    </label>
  </section>
}
