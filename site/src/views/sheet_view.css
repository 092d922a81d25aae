.invitation {
  position: absolute;
  inset: 0;
  display: grid;
  place-content: center;
  padding: 1rem;
  color: #756f5f;
  text-align: center;
  pointer-events: none;
}

.invitation strong { font: italic clamp(1.4rem, 3vw, 2.4rem) var(--font-heading) }
.invitation p { margin: 0.25rem 0 }
.stage:has(:global(.draft)) .invitation { display: none }

/* These keep to a corner, where they're out of the way of a first line. */
button {
  position: absolute;
  inset: 0.6rem 0.6rem auto auto;
  background: #e3efd6;
  color: #24522d;
  pointer-events: auto;
}

button:hover { background: #d2e5bf }

@media (max-width: 30rem) {
  .invitation { padding-top: 3rem; font-size: 0.85rem }
}
