import ../rules/line { Smoothing }
import ../rules/mark { Mark }
import ../rules/paths
import ../state/drawing
import ../state/preferences
import ./surface { Surface }

pub view Sheet() {
  <div class="stage">
    <Surface
      label="Your drawing"
      pen={preferences.pen}
      steadiness={50}
      on.finish={drawing.add(Mark { stroke: Frozen.of(value.stroke), pen: preferences.pen })}
    >
      <g class="steadied-lines">
        for id in drawing.ids {
          drawn = drawing.get(id) else continue
          <SteadiedLine drawn={drawn} smoothing={Smoothing {}}/>
        }
      </g>
    </Surface>
    if drawing.is_blank and not drawing.is_loading {
      <div class="invitation">
        <strong>"Draw anything"</strong>
        <p>"Rest for a moment wherever you want a corner."</p>
      </div>
    }
  </div>
}

view SteadiedLine(drawn: Mark, smoothing: Smoothing) {
  live finished = line.steady(drawn.stroke, smoothing)

  <path
    class="ink"
    d={paths.of_line(@finished)}
    stroke={drawn.pen.ink.color}
    stroke-width={drawn.pen.nib.width}
  />
}
