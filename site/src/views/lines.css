.unseen { display: none }
.left-of-split { clip-path: url(#left-of-split) }
.right-of-split { clip-path: url(#right-of-split) }

.corner { fill: none; stroke: var(--sustained-turn); stroke-width: 2; stroke-dasharray: 4 3 }
.corner.paused { stroke: var(--pause); stroke-dasharray: none }

.divide path { stroke: #756f5f; stroke-width: 1.5; stroke-dasharray: 6 6 }
.divide text { fill: #756f5f; font: italic 22px var(--font-heading) }
