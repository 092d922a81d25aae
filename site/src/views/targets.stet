// While a tool is in hand, a target over each line shows how near a press has to be, and gives the
// keyboard a way to it. The group round them takes the focus when a target that had it goes.
import ../rules/geometry { Point }
import ../rules/paths
import ../rules/stroke { Stroke }
import ../state/drawing
import ../state/eraser
import ../state/tools
import ../state/touch_up

pub view EraserTargets() {
  <g class="targets erasing" tabindex="-1">
    for index, id in drawing.ids key id {
      drawn = drawing.get(id) else continue
      <Target
        around={:line(drawn.stroke)}
        label="Erase line {index + 1}"
        class.aimed-at={eraser.aimed_at == id}
        on.hit={drawing.erase(id)}
      />
    }
  </g>
}

// These lie under the ink, so that the highlight doesn't tint it.
pub view TouchUpTargets() {
  <g class="targets touching-up" tabindex="-1">
    for index, id in drawing.ids key id {
      drawn = drawing.get(id) else continue
      is_chosen = touch_up.chosen_id == id
      <Target
        around={:line(drawn.stroke)}
        label="Touch up line {index + 1}"
        class.chosen={is_chosen}
        aria-pressed={is_chosen}
        on.hit={touch_up.choose(id)}
      />
      if is_chosen and touch_up.shown is some(shown) {
        for i, corner in shown.finished.corners key corner.station {
          <Target
            around={:corner(corner.point)}
            label="Round off corner {i + 1}"
            class="corner-target"
            on.hit={touch_up.round_off(corner.station)}
          />
        }
      }
    }
  </g>
}

type Subject = line(Frozen<Stroke>) | corner(Point)

// It's a path with a wide stroke, which keeps its size in pixels on any sheet.
view Target(around: Subject, label: Str, on.hit, ...path) {
  live way = match around {
    :line(stroke) => paths.through(stroke.points())
    :corner(place) => paths.through([place])
  }

  <path
    d={@way}
    stroke-width={2.0 * tools.reach_pixels}
    role="button"
    tabindex="0"
    aria-label={label}
    on.keydown.enter={on.hit()}
    on.keydown.space.prevent={on.hit()}
    ...
  />
}
