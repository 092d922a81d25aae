import ../rules/geometry { Point }
import ../rules/mark { Mark }
import ../rules/paths
import ../state/drawing
import ../state/tools
import ../state/touch_up

// These lie under the ink, so that the highlight doesn't tint it.
pub view TouchUpTargets() {
  // This takes the focus when whatever had it goes.
  <g class="targets" tabindex="-1">
    for index, id in drawing.ids key id {
      drawn = drawing.get(id) else continue
      <Target
        drawn={drawn}
        number={index + 1}
        is_chosen={touch_up.chosen_id == id}
        on.hit={touch_up.choose(id)}
      />
      if touch_up.chosen_id == id and touch_up.shown is some(shown) {
        for i, corner in shown.finished.corners key corner.station {
          <CornerTarget
            place={corner.point}
            number={i + 1}
            on.hit={touch_up.round_off(corner.station)}
          />
        }
      }
    }
  </g>
}

// It's a dot with a wide stroke, which keeps its size in pixels on any sheet.
view CornerTarget(place: Point, number: Int, on.hit) {
  <path
    class="corner-target"
    d={paths.through([place])}
    stroke-width={2.0 * tools.reach_pixels}
    role="button"
    tabindex="0"
    aria-label="Round off corner {number}"
    on.keydown.enter={on.hit()}
    on.keydown.space.prevent={on.hit()}
  />
}

view Target(drawn: Mark, number: Int, is_chosen: Bool, on.hit) {
  live path = paths.through(drawn.stroke.points())

  <path
    d={@path}
    class.chosen={is_chosen}
    stroke-width={2.0 * tools.reach_pixels}
    role="button"
    tabindex="0"
    aria-label="Touch up line {number}"
    aria-pressed={is_chosen}
    on.keydown.enter={on.hit()}
    on.keydown.space.prevent={on.hit()}
  />
}
