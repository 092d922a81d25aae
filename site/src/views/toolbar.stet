import ../rules/mark { Ink, Nib, Pen }
import ../state/preferences

pub view Toolbar() {
  <div class="toolbar">
    <div role="group" aria-label="Ink">
      for ink in Ink.all {
        <PenButton label={ink.label} pen={Pen { ..preferences.pen, ink }}>
          <span class="dab" style.background-color={ink.color}></span>
        </PenButton>
      }
    </div>
    <div role="group" aria-label="Nib">
      for nib in Nib.all {
        <PenButton label={nib.label} pen={Pen { ..preferences.pen, nib }}>
          <span class="nib" style.height="{nib.width}px"></span>
        </PenButton>
      }
    </div>
  </div>
}

view PenButton(label: Str, pen: Pen, children: view()) {
  <button
    class="plain choice"
    aria-label={label}
    data-tip={label}
    aria-pressed={preferences.pen == pen}
    on.click={preferences.set_pen(pen)}
  >
    children()
  </button>
}
