import icons { Icon }
import ../rules/mark { Ink, Nib, Pen }
import ../state/commands { Command }
import ../state/tools
import ../state/touch_up

pub view Toolbar() {
  <div class="toolbar">
    <div role="group" aria-label="Ink">
      for ink in Ink.all {
        <PenButton label={ink.label} pen={Pen { ..touch_up.pen, ink }}>
          <span class="dab" style.background-color={ink.color}></span>
        </PenButton>
      }
    </div>
    <div role="group" aria-label="Nib">
      for nib in Nib.all {
        <PenButton label={nib.label} pen={Pen { ..touch_up.pen, nib }}>
          <span class="nib" style.height="{nib.width}px"></span>
        </PenButton>
      }
    </div>
    <div role="group" aria-label="Changes">
      <CommandButton command={:undo} icon={icons.undo_2}/>
      <CommandButton command={:redo} icon={icons.redo_2}/>
      <CommandButton
        command={:touch_up}
        icon={icons.spline_pointer}
        aria-pressed={tools.held == :touch_up}
      />
      <CommandButton command={:erase} icon={icons.eraser} aria-pressed={tools.held == :eraser}/>
      <CommandButton command={:clear} icon={icons.trash_2}/>
    </div>
  </div>
}

view PenButton(label: Str, pen: Pen, children: view()) {
  <button
    class="plain choice"
    aria-label={label}
    data-tip={label}
    aria-pressed={touch_up.pen == pen}
    on.click={
      touch_up.set_pen(pen)
      tools.put_away(:eraser)
    }
  >
    children()
  </button>
}

view CommandButton(command: Command, icon: icons.Drawing, ...button) {
  <button
    class="ghost command"
    data-tip={command.tip}
    disabled={not command.is_possible()}
    on.click={command.run()}
    ...
  >
    <Icon name={icon}/>
    {command.label}
  </button>
}
