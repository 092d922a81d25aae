import ../rules/wobble { Wobble }

pub view WobbleFigures(usual: Wobble) {
  <dl class="wobble">
    <div><dt>"Shake width"</dt><dd>"{usual.size.to_fixed(1)} px"</dd></div>
    <div><dt>"Stray turns"</dt><dd>"{usual.degrees.to_fixed(0)}°"</dd></div>
  </dl>
}
