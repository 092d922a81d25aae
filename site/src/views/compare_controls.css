.segmented { display: flex; width: 100% }
.segmented button { flex: auto; padding-inline: 0.4rem }

/* These take turns in one place, and the buttons below shouldn't move when they do. */
input, p { height: 2.75rem; margin: 0 }

.tally span { display: block }
b { font-weight: inherit }

/* These match the rings round the corners on the sheet. */
b::before {
  content: "";
  display: inline-block;
  width: 0.9em;
  height: 0.9em;
  margin-inline: 0.15em 0.3em;
  border: 2px dashed var(--sustained-turn);
  border-radius: 50%;
  vertical-align: -0.1em;
}

b.paused::before { border: 2px solid var(--pause) }
