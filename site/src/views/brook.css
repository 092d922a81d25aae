path { fill: none; stroke-linecap: round; stroke-linejoin: round }

.lawn { fill: #b3d08c }
.tuft { stroke: #83ab5f; stroke-width: 3 }
.petals { fill: #fffdf7 }
.pollen { fill: #f2b632 }
.bank { stroke: #dcd5a4; stroke-width: 290 }
.water { stroke: #8cc4d4; stroke-width: 256 }
.lily-pad { fill: #5d9e68 }
.ripples { stroke: #c9e7ee; stroke-width: 3; stroke-dasharray: 46 70 18 106 }

.shade { fill: #1f3a2a33 }
.wood { fill: #e8c48c; stroke: #a9783f; stroke-width: 3 }
.grain { stroke: #d2a768; stroke-width: 2 }
.chalk { stroke: #fffdf7; stroke-width: 4; stroke-dasharray: 14 14 }
.ring { fill: #fffdf7; stroke: #2f6a3a; stroke-width: 4 }
.sign { fill: none; stroke: #2f6a3a; stroke-width: 4 }
