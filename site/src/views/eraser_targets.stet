import ../rules/mark { Mark }
import ../rules/paths
import ../state/drawing

pub view EraserTargets() {
  // This takes the focus when a line that had it is erased.
  <g class="targets" tabindex="-1">
    for index, id in drawing.ids key id {
      drawn = drawing.get(id) else continue
      <Target drawn={drawn} number={index + 1} on.hit={drawing.erase(id)}/>
    }
  </g>
}

// A target is much wider than its line, and takes a press and not a click, since a shaky hand may
// have moved off it before letting go.
view Target(drawn: Mark, number: Int, on.hit) {
  <path
    d={paths.through(drawn.stroke.points())}
    role="button"
    tabindex="0"
    aria-label="Erase line {number}"
    on.keydown.enter={on.hit()}
    on.keydown.space.prevent={on.hit()}
    on.pointerdown={
      event.stop_propagation()
      if event.button == 0 { on.hit() }
    }
  />
}
