dl { display: grid; grid-template-columns: 1fr 1fr; gap: 0.5rem }
div { display: block; padding: 0.4rem 0.75rem; border-radius: 0.6rem; background: var(--muted) }
dt { color: var(--muted-foreground); font-size: 0.8rem }
dd { margin: 0; font-size: 1.2rem; font-weight: 600 }
