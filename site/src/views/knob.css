.knob { cursor: grab }
.knob:active { cursor: grabbing }
.reach { fill: transparent }
.face { fill: var(--brass); stroke: var(--night); stroke-width: 1.2 }
.knob:hover .face { fill: #ffd77f }
.pupil { fill: var(--night) }

.symbol {
  fill: none;
  stroke: var(--night);
  stroke-width: 1.5;
  stroke-linecap: round;
  stroke-linejoin: round;
}
