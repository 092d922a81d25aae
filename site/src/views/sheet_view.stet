import ../rules/mark { Mark }
import ../state/demo
import ../state/drawing
import ../state/eraser
import ../state/preferences
import ./eraser_targets { EraserTargets }
import ./lines { Lines }
import ./surface { Draft, Surface }

pub view Sheet() {
  <div class="stage">
    <Surface
      label="Your drawing"
      pen={preferences.pen}
      steadiness={preferences.smoothing.steadiness}
      takes_ink={not eraser.is_on}
      on.finish={drawing.add(Mark { stroke: Frozen.of(value.stroke), pen: preferences.pen })}
      on.aim={eraser.aim(value.place, value.units_per_pixel)}
      on.poke={eraser.erase_at(value.place, value.units_per_pixel)}
    >
      <Lines/>
      if eraser.is_on { <EraserTargets/> }
      if demo.rolling is some(rolling) { <Draft rolling={rolling} pen={demo.pen}/> }
    </Surface>
    if demo.play.running {
      <button on.click={demo.stop()}>"Stop watching"</button>
    } else if drawing.is_blank and not drawing.is_loading {
      <div class="invitation">
        <strong>"Draw anything"</strong>
        <p>"Rest for a moment wherever you want a corner."</p>
        <p class="narrow-only">"Turn your phone sideways for more room."</p>
        <button on.click={demo.play()}>"Watch a shaky hand try"</button>
      </div>
    }
  </div>
}
