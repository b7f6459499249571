.frame, .margin, .lever, .handle, .node { vector-effect: non-scaling-stroke }
.frame, .margin { fill: none; pointer-events: none }
.frame { stroke: rgb(120 135 150 / 0.35) }
.margin { stroke: #8d8570; stroke-dasharray: 3 4 }

.ink { cursor: move }
.lever { stroke: var(--handle); stroke-width: 1.5px }
.handle { fill: white; stroke: var(--handle); stroke-width: 2px; cursor: grab }
.node { fill: white; stroke: var(--ink); stroke-width: 1px; cursor: grab }
.node.join { fill: var(--brass) }
.node.chosen { fill: var(--handle); stroke: white; stroke-width: 2px }
