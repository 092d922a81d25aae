import widgets/dialog
import widgets/toasts
import widgets/tooltips
import ./rules/barrow
import ./rules/shaky_hand
import ./rules/stroke
import ./state/commands
import ./state/drawing
import ./state/preferences
import ./state/stored_lines
import ./views/drawing_screen { DrawingScreen }
import ./views/file_controls
import ./views/plank_screen { PlankScreen }
import ./views/sheet_view
import ./views/toolbar

// Only a hand, real or make-believe, begins a stroke or adds to one.
claim never uses stroke.Stroke.new except [barrow.Barrow.new, shaky_hand.Hand.draw]
claim never uses stroke.Stroke.record except [barrow.Barrow.follow, shaky_hand.Hand.draw]

// The lines change only on the sheet, by a command such as Undo, by opening a file, or by a
// touch-up, which keeps every stroke. So adjusting, comparing, measuring and saving can't touch a
// raw point. `take_over` only finishes storing such changes, for a page that has gone.
claim never uses stored_lines.write except [drawing.make, drawing.take_over]

claim never uses drawing.make except [
  sheet_view.Sheet,
  commands.Command.run,
  file_controls.open,
  drawing.touch_up,
]

claim never uses commands.Command.run except [commands.press, toolbar.CommandButton]

// The lines are replaced only on a yes, or if there are none.
claim before drawing.make(change) {
  change is (:add(_, _) | :erase(_) | :touch_up(_, _, _, _) | :step_back | :step_forward)
    or dialog.confirm returned true
    or drawing.has_lines() returned false
}

// Until the stored lines have been read, there's no telling whether to begin at the plank.
type Screen = undecided | plank | drawing

// That seldom takes this long, and the plank is shown meanwhile if it does.
const longest_blank = 1s

view Page() {
  var screen: Screen = if preferences.is_measured { :drawing } else { :undecided }
  var is_slow_to_load = false

  task choose_first_screen {
    run while @screen == :undecided

    await until not drawing.is_loading
    @screen = if drawing.is_blank or preferences.is_measured { :plank } else { :drawing }
  }

  task notice_slow_loading {
    run while @screen == :undecided

    await sleep(longest_blank)
    @is_slow_to_load = true
  }

  <div class="page" on.keydown={if @screen == :drawing { commands.press(event) }}>
    <header class="masthead">
      <img src="/icon.svg" alt="" width="40" height="40"/>
      <h1>"The Steady Wheelbarrow Pen"</h1>
      <p class="muted">"Loses the wobble. Keeps the corners."</p>
    </header>
    if @screen == :drawing {
      <DrawingScreen on.measure={@screen = :plank}/>
    } else if @screen == :plank or @is_slow_to_load {
      <PlankScreen on.leave={@screen = :drawing}/>
    }
    <dialog.ConfirmDialog/>
    <toasts.ToastList/>
    <tooltips.Tooltips/>
  </div>
}
