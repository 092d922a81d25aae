path {
  fill: none;
  stroke: #2f8fb514;
  stroke-linecap: round;
  stroke-linejoin: round;
  vector-effect: non-scaling-stroke;
  cursor: pointer;
}

path:focus-visible { stroke: #2f8fb544 }
path.chosen { stroke: #ffe45caa }
.corner-target { stroke: #e0a50080 }
.corner-target:focus-visible { stroke: #2f8fb5aa }
.targets, path:focus:not(:focus-visible) { outline: none }
