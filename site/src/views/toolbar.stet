import icons { Icon }
import ../rules/mark { Ink, Nib, Pen }
import ../state/commands { Command }
import ../state/eraser
import ../state/preferences

pub view Toolbar() {
  <div class="toolbar">
    <div role="group" aria-label="Ink">
      for ink in Ink.all {
        <PenButton label={ink.label} pen={Pen { ..preferences.pen, ink }}>
          <span class="dab" style.background-color={ink.color}></span>
        </PenButton>
      }
    </div>
    <div role="group" aria-label="Nib">
      for nib in Nib.all {
        <PenButton label={nib.label} pen={Pen { ..preferences.pen, nib }}>
          <span class="nib" style.height="{nib.width}px"></span>
        </PenButton>
      }
    </div>
    <div role="group" aria-label="Changes">
      <CommandButton command={:undo} icon={icons.undo_2}/>
      <CommandButton command={:redo} icon={icons.redo_2}/>
      <CommandButton command={:erase} icon={icons.eraser} aria-pressed={eraser.is_on}/>
      <CommandButton command={:clear} icon={icons.trash_2}/>
    </div>
  </div>
}

view PenButton(label: Str, pen: Pen, children: view()) {
  <button
    class="plain choice"
    aria-label={label}
    data-tip={label}
    aria-pressed={preferences.pen == pen}
    on.click={
      preferences.set_pen(pen)
      eraser.put_away()
    }
  >
    children()
  </button>
}

view CommandButton(command: Command, icon: icons.Drawing, ...button) {
  <button
    class="ghost command"
    data-tip={command.tip}
    disabled={not command.is_possible()}
    on.click={command.run()}
    ...
  >
    <Icon name={icon}/>
    {command.label}
  </button>
}
