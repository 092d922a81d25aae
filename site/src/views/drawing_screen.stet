import ../state/preferences
import ../state/tools
import ./compare_controls { CompareControls }
import ./file_controls { FileControls }
import ./latch_switch { LatchSwitch }
import ./sheet_view { Sheet }
import ./smoothing_controls { SmoothingControls }
import ./toolbar { Toolbar }
import ./touch_up_controls { TouchUpControls }
import ./wobble_figures { WobbleFigures }

pub view DrawingScreen(on.measure) {
  <main class="screen">
    <div>
      <Sheet/>
      <Toolbar/>
    </div>
    <div class="panel">
      if tools.held == :touch_up { <TouchUpControls/> }
      <SmoothingControls/>
      <CompareControls/>
      <section>
        <h2>"Your wobble"</h2>
        if preferences.is_measured {
          <WobbleFigures usual={preferences.hand_wobble}/>
        } else {
          <p class="muted">"It hasn’t been measured, so the pen is guessing."</p>
        }
        <button on.click={on.measure()}>"Back to the plank"</button>
        <LatchSwitch/>
      </section>
      <FileControls/>
    </div>
  </main>
}
