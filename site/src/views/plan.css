.can-top { fill: url(#lid); stroke: #6d7a86; stroke-width: 0.6; cursor: move }
.can-top:focus { outline: none }
.can-top:focus-visible { stroke: var(--handle); stroke-width: 2 }

.can-well {
  fill: rgb(40 55 70 / 0.14);
  stroke: rgb(40 55 70 / 0.35);
  stroke-width: 0.6;
  pointer-events: none;
}

.margin, .gaze { fill: none; stroke-dasharray: 3 4; vector-effect: non-scaling-stroke }
.margin { stroke: #b9b09a }
.gaze { stroke: #b98614 }
