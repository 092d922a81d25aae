import ../rules/mark { Mark }
import ../rules/paths
import ../state/drawing
import ../state/eraser
import ../state/tools

pub view EraserTargets() {
  // This takes the focus when a line that had it is erased.
  <g class="targets" tabindex="-1">
    for index, id in drawing.ids key id {
      drawn = drawing.get(id) else continue
      <Target
        drawn={drawn}
        number={index + 1}
        is_aimed_at={eraser.aimed_at == id}
        on.hit={drawing.erase(id)}
      />
    }
  </g>
}

// A target shows how near a press has to be, and gives the keyboard a way to the line.
view Target(drawn: Mark, number: Int, is_aimed_at: Bool, on.hit) {
  <path
    d={paths.through(drawn.stroke.points())}
    class.aimed-at={is_aimed_at}
    stroke-width={2.0 * tools.reach_pixels}
    role="button"
    tabindex="0"
    aria-label="Erase line {number}"
    on.keydown.enter={on.hit()}
    on.keydown.space.prevent={on.hit()}
  />
}
