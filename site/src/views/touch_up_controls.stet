import ../rules/mark { Touches }
import ../state/drawing
import ../state/touch_up

pub view TouchUpControls() {
  live position = if touch_up.chosen_id is some(id) { drawing.ids.find(id) } else { none }

  <section aria-label="Touching up" class.has-line={@position is not none}>
    <p role="status">
      if @position is some(position) {
        <b>"Line {position + 1} is chosen."</b>
        " Ink, nib, Steadiness and Corners change it alone."
      } else {
        "Press on a line to choose it."
      }
    </p>
    <p>"Press on it again to add a corner, or to round one off."</p>
    <button disabled={touch_up.touches == Touches {}} on.click={touch_up.back_to_automatic()}>
      "Back to automatic"
    </button>
  </section>
}
