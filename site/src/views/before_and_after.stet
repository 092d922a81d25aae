import ../rules/garden
import ../rules/shown { Shown }
import ../rules/smoothing { Smoothing }
import ./lines { RawLine, SteadiedLine }

// The second tulip is worked out from the first, just as a person's lines are.
pub view BeforeAndAfter() {
  live tulip = garden.one_tulip()
  live steadied = Frozen.of(Shown(@tulip, Smoothing {}))

  <svg viewBox="-190 -100 380 205" role="img" aria-label="A shaky tulip, and the same one steadied">
    <g transform="translate(-100 0)">
      <RawLine drawn={@tulip}/>
      <text y="90">"the hand"</text>
    </g>
    <path d="M-14 0 H14 M4 -10 L14 0 L4 10"/>
    <g transform="translate(100 0)">
      <SteadiedLine shown={@steadied} pen={@tulip.pen}/>
      <text y="90">"the ink"</text>
    </g>
  </svg>
}
