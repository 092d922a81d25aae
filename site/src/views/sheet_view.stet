import ../rules/mark { Mark }
import ../state/demo
import ../state/drawing
import ../state/eraser
import ../state/preferences
import ../state/tools { Spot }
import ../state/touch_up
import ./lines { Lines }
import ./surface { Draft, Surface }
import ./targets { EraserTargets, TouchUpTargets }

pub view Sheet() {
  fn poke(spot: Spot) {
    match tools.held {
      :eraser => eraser.press_at(spot)
      :touch_up => touch_up.press_at(spot)
      :pen => {}
    }
  }

  <div class="stage">
    <Surface
      label="Your drawing"
      pen={preferences.pen}
      steadiness={preferences.smoothing.steadiness}
      takes_ink={tools.held == :pen}
      on.finish={drawing.add(Mark { stroke: Frozen.of(value.stroke), pen: preferences.pen })}
      on.aim={if tools.held == :eraser { eraser.aim(value) }}
      on.poke={poke(value)}
    >
      if tools.held == :touch_up { <TouchUpTargets/> }
      <Lines/>
      if tools.held == :eraser { <EraserTargets/> }
      if demo.rolling is some(rolling) { <Draft rolling={rolling} pen={demo.pen}/> }
    </Surface>
    if demo.play.running {
      <button on.click={demo.stop()}>"Stop watching"</button>
    } else if drawing.is_blank and not drawing.is_loading {
      <div class="invitation">
        <strong>"Draw anything"</strong>
        <p>"Rest for a moment wherever you want a corner."</p>
        <p class="narrow-only">"Turn your phone sideways for more room."</p>
        <button on.click={demo.play()}>"Watch a shaky hand try"</button>
      </div>
    }
  </div>
}
