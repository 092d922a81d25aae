import ../rules/mark { Pen }
import ../rules/paths
import ../rules/plank { Mishap }
import ../state/preferences
import ./barrow_picture { BarrowPicture }
import ./before_and_after { BeforeAndAfter }
import ./brook { Brook }
import ./latch_switch { LatchSwitch }
import ./surface { Finished, Surface }
import ./wobble_figures { WobbleFigures }

type Outcome = untried | failed(Mishap) | measured

pub view PlankScreen(on.leave) {
  var outcome = Outcome.untried
  var trace_path = ""

  fn measure(traced: Finished) {
    @trace_path = paths.through(traced.stroke.points())
    usual = plank.measure(traced.stroke.samples, pixel: traced.units_per_pixel) catch mishap {
      @outcome = :failed(mishap)
      return
    }

    preferences.set_wobble(usual)
    @outcome = :measured
  }

  <main class="screen">
    <div class="stage">
      <Surface label="A plank to trace" pen={Pen {}} steadiness={100} on.finish={measure(value)}>
        <Brook/>
        <g class="between-tries">
          <path class="raw" d={@trace_path}/>
          if @outcome is :untried {
            <text class="start-here" x="290" y="562">"← Start here"</text>
          }
          <BarrowPicture
            wheel={plank.place(
              if @outcome is :measured { plank.length + 72.0 } else { -132.0 },
              0.0,
            )}
            heading={plank.direction}
            length={72.0}
          />
        </g>
      </Surface>
    </div>
    <div class="panel" aria-live="polite">
      if @outcome is :measured {
        <h2>"Safely across"</h2>
        <p>"This is your usual wobble. The pen will never make a corner of anything smaller."</p>
        <WobbleFigures usual={preferences.hand_wobble}/>
        <button class="primary" on.click={on.leave()}>"Start drawing"</button>
        <p class="muted">"Not your usual? Just trace the plank again."</p>
      } else {
        <h2>"First, cross the plank"</h2>
        <p>
          "Draw along the chalk line from one ring to the other, at an easy pace. Don’t fight the wobble: it’s what the pen needs to learn."
        </p>
        if @outcome is :failed(mishap) { <p class="alert warning">{mishap.advice}</p> }
        <LatchSwitch/>
        <button on.click={on.leave()}>
          if preferences.is_measured { "Keep my last measurement" } else { "Skip for now" }
        </button>
      }
      <BeforeAndAfter/>
      <p class="muted">
        "The ink comes from a wheel that trails your hand. It rolls past the shakes, and is set down at the corners you mean."
      </p>
    </div>
  </main>
}
