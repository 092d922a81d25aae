import widgets/toasts
import widgets/tooltips
import ./state/commands
import ./state/preferences
import ./views/drawing_screen { DrawingScreen }
import ./views/plank_screen { PlankScreen }

view Page() {
  var is_at_plank = not preferences.is_measured

  <div class="page" on.keydown={if not @is_at_plank { commands.press(event) }}>
    <header class="masthead">
      <img src="/icon.svg" alt="" width="40" height="40"/>
      <h1>"The Steady Wheelbarrow Pen"</h1>
      <p class="muted">"Loses the wobble. Keeps the corners."</p>
    </header>
    if @is_at_plank {
      <PlankScreen on.leave={@is_at_plank = false}/>
    } else {
      <DrawingScreen on.measure={@is_at_plank = true}/>
    }
    <toasts.ToastList/>
    <tooltips.Tooltips/>
  </div>
}
