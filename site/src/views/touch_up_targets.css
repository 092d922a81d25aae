path {
  fill: none;
  stroke: #2f8fb514;
  stroke-linecap: round;
  stroke-linejoin: round;
  vector-effect: non-scaling-stroke;
  cursor: pointer;
}

path:focus-visible { stroke: #2f8fb544 }
path.chosen { stroke: #ffe45caa }
.targets, path:focus:not(:focus-visible) { outline: none }
