import ../rules/shown { Shown }
import ../state/comparison { Showing }
import ../state/drawing
import ../state/shown_lines
import ../state/touch_up

pub view CompareControls() {
  <section>
    <h2>"Compare"</h2>
    <div class="segmented" role="group" aria-label="Lines to show">
      for choice in Showing.all {
        <button aria-pressed={comparison.showing == choice} on.click={comparison.show(choice)}>
          {choice.label}
        </button>
      }
    </div>
    if comparison.showing == :split {
      <input
        type="range"
        aria-label="Where to split"
        min="0"
        max="100"
        value={comparison.split_percent}
        on.input={comparison.split_at(value)}
      />
    } else if touch_up.shown is some(chosen) {
      <Tally name="Chosen line" shown={chosen}/>
    } else if drawing.ids.last() is some(id) and shown_lines.get(id) is some(latest) {
      <Tally name="Last line" shown={latest}/>
    } else {
      <p class="muted">
        "Your raw points are always kept, so you can change the smoothing at any time."
      </p>
    }
  </section>
}

view Tally(name: Str, shown: Frozen<Shown>) {
  live points = shown.stroke.samples.size.with_noun("point", "points")
  live curves = shown.finished.body().size.with_noun("curve", "curves")
  live pauses = shown.finished.corners.count(corner => corner.has_paused)
  live turns = shown.finished.corners.size - @pauses

  <p class="tally muted">
    <span>"{name}: {@points} became {@curves}."</span>
    <span>
      "Corners: "
      <b class="paused">{@pauses.with_noun("pause", "pauses")}</b>
      ", "
      <b>{@turns.with_noun("sharp turn", "sharp turns")}</b>
    </span>
  </p>
}
