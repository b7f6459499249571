path { fill: none; vector-effect: non-scaling-stroke }
text { fill: #c9d6d8; font-variant-numeric: tabular-nums }

.table { fill: #142527 }
.sheet { stroke: var(--paper); stroke-width: 3px }
.plumb { stroke: #6f8d91; stroke-dasharray: 3 4 }
.sight { stroke: var(--brass); stroke-opacity: 0.6; stroke-linejoin: round }
.can { fill: url(#lid) }
