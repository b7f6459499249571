/* A finger that moves up or down scrolls the page, and one that moves sideways walks round. */
#preview { cursor: grab; touch-action: pan-y }
#preview:active { cursor: grabbing }

.caption { display: flex; justify-content: space-between; align-items: baseline; gap: 8px; margin: 0 }
.viewers { display: grid; grid-template-columns: repeat(3, minmax(0, 1fr)); gap: 6px }

.viewer {
  display: grid;
  gap: 0;
  padding: 4px;
  border: 1px solid transparent;
  border-radius: 11px;
  text-align: center;
  line-height: 1.3;

  & svg { margin-bottom: 4px }
  &:hover { border-color: var(--rule) }
  &[aria-pressed="true"] { border-color: var(--brass) }
}

.verdict { color: #7fdca4; white-space: nowrap; font-variant-numeric: tabular-nums }
.verdict.fair { color: #f0cf7a }
.verdict.poor { color: #ff949e }
