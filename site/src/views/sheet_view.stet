import ../rules/mark { Mark }
import ../state/demo
import ../state/drawing
import ../state/eraser
import ../state/preferences
import ../state/touch_up
import ./eraser_targets { EraserTargets }
import ./lines { Lines }
import ./surface { Draft, Spot, Surface }
import ./touch_up_targets { TouchUpTargets }

pub view Sheet() {
  fn poke(spot: Spot) {
    if touch_up.is_on { return touch_up.press_at(spot.place, spot.units_per_pixel) }
    eraser.erase_at(spot.place, spot.units_per_pixel)
  }

  <div class="stage">
    <Surface
      label="Your drawing"
      pen={preferences.pen}
      steadiness={preferences.smoothing.steadiness}
      takes_ink={not eraser.is_on and not touch_up.is_on}
      on.finish={drawing.add(Mark { stroke: Frozen.of(value.stroke), pen: preferences.pen })}
      on.aim={if eraser.is_on { eraser.aim(value.place, value.units_per_pixel) }}
      on.poke={poke(value)}
    >
      if touch_up.is_on { <TouchUpTargets/> }
      <Lines/>
      if eraser.is_on { <EraserTargets/> }
      if demo.rolling is some(rolling) { <Draft rolling={rolling} pen={demo.pen}/> }
    </Surface>
    if demo.play.running {
      <button on.click={demo.stop()}>"Stop watching"</button>
    } else if drawing.is_blank and not drawing.is_loading {
      <div class="invitation">
        <strong>"Draw anything"</strong>
        <p>"Rest for a moment wherever you want a corner."</p>
        <p class="narrow-only">"Turn your phone sideways for more room."</p>
        <button on.click={demo.play()}>"Watch a shaky hand try"</button>
      </div>
    }
  </div>
}
