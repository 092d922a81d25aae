// The drawing's lines, raw and steadied.
import ../rules/corners { Corner }
import ../rules/mark { Mark, Pen }
import ../rules/paths
import ../rules/sheet
import ../rules/shown { Shown }
import ../state/comparison
import ../state/drawing
import ../state/shown_lines
import ../state/touch_up

pub view Lines() {
  live is_split = comparison.showing == :split
  live is_overlaid = comparison.showing == :both

  if comparison.showing != :steadied {
    <g class="raw-lines" class.left-of-split={@is_split}>
      for id in drawing.ids {
        drawn = drawing.get(id) else continue
        <RawLine drawn={drawn} is_faint={@is_overlaid}/>
      }
    </g>
  }

  // These are hidden and not removed, so that their paths needn't be written again.
  <g
    class="steadied-lines"
    class.right-of-split={@is_split}
    class.unseen={comparison.showing == :raw}
  >
    for id, shown in shown_lines.by_id key id {
      drawn = drawing.get(id) else continue
      <SteadiedLine
        shown={shown}
        pen={drawn.pen}
        rings_corners={@is_overlaid and touch_up.chosen_id != id}
      />
    }
  </g>

  // The chosen line's rings show in every view.
  if touch_up.shown is some(shown) {
    <g>
      for corner in shown.finished.corners key corner.station { <Ring corner={corner}/> }
    </g>
  }

  if @is_split {
    <Split x={comparison.split_x}/>
  }
}

pub view RawLine(drawn: Mark, is_faint: Bool = false) {
  live path = paths.through(drawn.stroke.points())

  if is_faint { <path class="raw" d={@path}/> } else { <Inked path={@path} pen={drawn.pen}/> }
}

pub view SteadiedLine(shown: Frozen<Shown>, pen: Pen, rings_corners: Bool = false) {
  <Inked path={paths.of_line(shown.finished)} pen={pen}/>
  if rings_corners {
    for i, corner in shown.finished.corners key i { <Ring corner={corner}/> }
  }
}

view Ring(corner: Corner) {
  <circle
    class="corner"
    class.paused={corner.has_paused}
    cx={corner.point.x}
    cy={corner.point.y}
    r="9"
  />
}

view Inked(path: Str, pen: Pen) {
  <path class="ink" d={path} stroke={pen.ink.color} stroke-width={pen.nib.width}/>
}

view Split(x: F64) {
  <clipPath id="left-of-split"><rect width={x} height={sheet.height}/></clipPath>
  <clipPath id="right-of-split"><rect x={x} width={sheet.width} height={sheet.height}/></clipPath>
  <g class="divide" transform="translate({x} 0)">
    <path d="M0 0 V{sheet.height}"/>
    <text x="-12" y="28" text-anchor="end">"raw"</text>
    <text x="12" y="28">"steadied"</text>
  </g>
}
