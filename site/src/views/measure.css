.measure {
  display: grid;
  grid-template-columns: 6.4em minmax(0, 1fr) 3.8em 1.8em;
  align-items: center;
  gap: 8px;
}

input { min-width: 0; width: 100% }
input:not([type="range"]) { padding-inline: 6px; text-align: end; font-variant-numeric: tabular-nums }
