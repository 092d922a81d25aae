svg {
  width: min(100%, 24rem);
  justify-self: center;
  border: 1px solid var(--border);
  border-radius: 0.75rem;
  background: var(--paper);
}

path { fill: none; stroke: #756f5f; stroke-width: 2.5; stroke-linecap: round }
text { fill: #756f5f; font: italic 20px var(--font-heading); text-anchor: middle }
