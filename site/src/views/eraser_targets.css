path {
  fill: none;
  stroke: #d9532c14;
  stroke-width: 36px;
  stroke-linecap: round;
  stroke-linejoin: round;
  vector-effect: non-scaling-stroke;
  cursor: pointer;
}

path:hover, path:focus-visible { stroke: #d9532c55 }
.targets { outline: none }
