section { margin: -0.5rem; padding: 0.5rem; border-radius: 0.6rem; background: var(--muted) }

/* This matches the highlight on the sheet. */
.has-line { background: light-dark(#fff1a8, #4a4212) }

/* The controls below shouldn't move as a line is chosen. */
p { line-height: 1.25rem }
[role=status] { min-height: 2lh }

button { border: 1px solid var(--border); background: var(--card) }
