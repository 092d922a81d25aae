.invitation {
  position: absolute;
  inset: 0;
  display: grid;
  place-content: center;
  padding: 1rem;
  color: #756f5f;
  text-align: center;
  pointer-events: none;
}

.invitation strong { font: italic clamp(1.4rem, 3vw, 2.4rem) var(--font-heading) }
.invitation p { margin: 0.25rem 0 }
.stage:has(:global(.draft)) .invitation { display: none }
