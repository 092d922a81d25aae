h2 { font-size: 1.4rem }

/* The plank shows the hand as it is, with no ink. */
.stage :global(.raw) { stroke-width: 3; opacity: 1 }
.stage :global(.ink) { display: none }
.between-tries:has(~ :global(.draft)) { display: none }

.start-here { fill: #24522d; font: italic 34px var(--font-heading) }
