import ../rules/mark { Mark }
import ../rules/paths
import ../state/drawing

pub view EraserTargets() {
  for id in drawing.ids {
    drawn = drawing.get(id) else continue
    <Target drawn={drawn} on.hit={drawing.erase(id)}/>
  }
}

// A target is much wider than its line, and takes a press and not a click, since a shaky hand may
// have moved off it before letting go.
view Target(drawn: Mark, on.hit) {
  <path
    d={paths.through(drawn.stroke.points())}
    on.pointerdown={
      event.stop_propagation()
      if event.button == 0 { on.hit() }
    }
  />
}
