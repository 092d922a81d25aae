.barrow { pointer-events: none; stroke-linecap: round; stroke-linejoin: round }
.shafts { stroke: #8a5a2b; stroke-width: 2.4 }
.grips { stroke: #33302b; stroke-width: 3.4 }
.wheel { fill: #33302b }
.tray { fill: #e0613a; stroke: #9c3416; stroke-width: 1.4 }

/* The barrow carries the ink that it's drawing with. */
.load { fill: currentColor }

.dust { fill: var(--pause); opacity: 0; scale: 0.3; transition: 0.2s }
.set-down .dust { opacity: 0.45; scale: 1 }
