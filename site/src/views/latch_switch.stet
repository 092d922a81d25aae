import ../state/preferences

// Holding a button down can make a tremor worse, and is hard on some mice.
pub view LatchSwitch() {
  <label>
    <input
      type="checkbox"
      role="switch"
      checked={preferences.latches}
      on.change={preferences.set_latches(checked)}
    />
    "Click to start, click to stop"
  </label>
}
