.toolbar {
  display: flex;
  flex-wrap: wrap;
  justify-content: space-between;
  gap: 0.5rem 1rem;
  margin-top: 0.75rem;
}

[role=group] { display: flex; flex-wrap: wrap; gap: 2px }

.choice {
  display: grid;
  place-content: center;
  width: 2.75rem;
  padding: 0;
  border-radius: 50%;
}

.choice[aria-pressed=true] { background: var(--card); box-shadow: inset 0 0 0 2px var(--foreground) }
.dab { width: 1.9rem; height: 1.9rem; border: 1px solid #fff6; border-radius: 50% }
.nib { width: 1.5rem; border-radius: 1rem; background: var(--foreground); rotate: -35deg }

.command { padding-inline: 0.6rem }
.command[aria-pressed=true] { background: var(--foreground); color: var(--background) }

/* A contrast theme takes away backgrounds and shadows, which are all that these have. */
@media (forced-colors: active) {
  .choice[aria-pressed] { forced-color-adjust: none; border: none; background: Canvas }
  .choice[aria-pressed=true] { box-shadow: inset 0 0 0 4px Highlight }
  .choice:focus-visible { outline-color: CanvasText }
  .dab { border-color: CanvasText }
  .nib { background: CanvasText }
}
