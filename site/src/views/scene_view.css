.metals { position: absolute; width: 0; height: 0 }
.shadow { fill: rgb(20 20 30 / 0.3) }
.shine { pointer-events: none }
.rim { stroke: #eef2f6; stroke-width: 14 }
.well { fill: rgb(40 55 70 / 0.16); stroke: rgb(40 55 70 / 0.35); stroke-width: 12 }
