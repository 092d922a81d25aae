.targets { outline: none }

path {
  fill: none;
  stroke: var(--tint);
  stroke-linecap: round;
  stroke-linejoin: round;
  vector-effect: non-scaling-stroke;
  cursor: pointer;
}

path:focus-visible, :global(.surface):hover .aimed-at { stroke: var(--strong-tint) }
path.chosen { stroke: #ffe45caa }

.erasing { --tint: #d9532c14; --strong-tint: #d9532c55 }
.touching-up { --tint: #2f8fb514; --strong-tint: #2f8fb544 }
.corner-target { --tint: #e0a50080; --strong-tint: #2f8fb5aa }

/* A line that's pressed takes the focus, and its highlight is enough to show that. */
.touching-up path:focus:not(:focus-visible) { outline: none }
