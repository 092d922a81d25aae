import ../rules/line { Line }
import ../rules/mark { Mark }
import ../state/comparison { Showing }
import ../state/drawing
import ../state/preferences
import ../state/touch_up

pub view CompareControls() {
  <section>
    <h2>"Compare"</h2>
    <div class="segmented" role="group" aria-label="Lines to show">
      for choice in Showing.all {
        <button aria-pressed={comparison.showing == choice} on.click={comparison.show(choice)}>
          {choice.label}
        </button>
      }
    </div>
    if comparison.showing == :split {
      <input
        type="range"
        aria-label="Where to split"
        min="0"
        max="100"
        value={comparison.split_percent}
        on.input={comparison.split_at(value)}
      />
    } else if touch_up.chosen is some(chosen) and touch_up.finished is some(finished) {
      <Tally name="Chosen line" drawn={chosen} finished={finished}/>
    } else if drawing.latest is some(latest) {
      <LastLineTally drawn={latest}/>
    } else {
      <p class="muted">
        "Your raw points are always kept, so you can change the smoothing at any time."
      </p>
    }
  </section>
}

view LastLineTally(drawn: Mark) {
  live finished = drawn.steadied(preferences.smoothing)

  <Tally name="Last line" drawn={drawn} finished={@finished}/>
}

view Tally(name: Str, drawn: Mark, finished: Line) {
  live points = drawn.stroke.samples.size.with_noun("point", "points")
  live curves = finished.body().size.with_noun("curve", "curves")
  live pauses = finished.corners.count(corner => corner.has_paused)
  live turns = finished.corners.size - @pauses

  <p class="tally muted">
    <span>"{name}: {@points} became {@curves}."</span>
    <span>
      "Corners: "
      <b class="paused">{@pauses.with_noun("pause", "pauses")}</b>
      ", "
      <b>{@turns.with_noun("sharp turn", "sharp turns")}</b>
    </span>
  </p>
}
