path {
  fill: none;
  stroke: #d9532c14;
  stroke-linecap: round;
  stroke-linejoin: round;
  vector-effect: non-scaling-stroke;
  cursor: pointer;
}

:global(.surface):hover .aimed-at, path:focus-visible { stroke: #d9532c55 }
.targets { outline: none }
