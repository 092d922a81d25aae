@import "stet/look";

@palette { color: #3d7a47; gray: warm }

:root {
  --font-size: 16px;
  --radius: 12px;
  --font-heading: "Iowan Old Style", "Palatino Linotype", Palatino, Georgia, serif;

  /* The sheet is paper in dark mode too, so what's drawn on it has fixed colors. */
  --paper: #fffdf7;
  --raw: #d9532c;
  --pause: #e9a820;
  --sustained-turn: #2f8fb5;
}

html, body { background: light-dark(#f3efe2, #181b17) }

/* Every control is large enough for an unsteady hand to hit. */
button { min-height: 2.75rem }

.page {
  --side: 21rem;

  /* The page is as wide as it can be while the whole sheet still fits in the window. */
  max-width: max(62rem, (100dvh - 8.5rem) * 1000 / 640 + var(--side) + 3.75rem);
  margin-inline: auto;
  padding: 0.75rem 1.25rem;
}

.masthead {
  display: flex;
  align-items: center;
  gap: 0.75rem;
  margin-bottom: 0.75rem;

  h1 { margin: 0; font-size: 1.5rem }
  p { margin: 0 0 0 auto }
}

.screen {
  display: grid;
  grid-template-columns: minmax(0, 1fr) var(--side);
  align-items: start;
  gap: 1.25rem;
}

.stage {
  position: relative;
  overflow: hidden;
  border-radius: 1rem;
  background: var(--paper);
  box-shadow: 0 1px 2px #3a2e1426, 0 10px 30px -12px #3a2e1459;
}

/* A contrast theme would repaint the paper, but not the ink on it. */
@media (forced-colors: active) {
  .stage { forced-color-adjust: none; outline: 1px solid CanvasText; box-shadow: none }
}

.panel {
  display: grid;
  gap: 1rem;
  padding: 1.1rem;
  border: 1px solid var(--border);
  border-radius: 1rem;
  background: var(--card);

  h2, p, dl, figure { margin: 0 }
  section { display: grid; align-content: start; gap: 0.5rem }
  section h2 { font-size: 1.1rem }
  section p { font-size: 0.9rem }
}

.ink, .raw { fill: none; stroke-linecap: round; stroke-linejoin: round }
.raw { stroke: var(--raw); stroke-width: 1.4; opacity: 0.6 }

@media (max-width: 56rem) {
  .page { padding-inline: 0.6rem }
  .masthead h1 { font-size: 1.15rem }
  .masthead p { display: none }
  .screen { grid-template-columns: minmax(0, 1fr) }
  .panel:has(section) { grid-template-columns: repeat(auto-fit, minmax(17rem, 1fr)) }
  .stage { width: min(100%, 96dvh * 1000 / 640); margin-inline: auto }
}
