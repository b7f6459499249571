@import "stet/look";
@import "./print.css";

@palette { color: #e2b04a; gray: cool }

:root {
  --font-size: 14px;
  --font-heading: "Iowan Old Style", "Palatino Linotype", Palatino, Georgia, serif;
  --spacing: 3.5px;

  --night: #10151d;
  --panel: #19202b;
  --rule: #2b3545;
  --felt: #1d3436;
  --paper: #f7f2e6;
  --ink: #1a1f3d;
  --brass: #e2b04a;
  --handle: #0a7fd4;
}

.off_paper { --fault: #ff4d5e }
.hidden { --fault: #c46bff }
.over_top { --fault: #ff9a1f }

@media screen {
  :root, body, body > .dark { background: var(--night) }
}

/* The frame of the page. */

.studio {
  max-width: 1680px;
  margin: 0 auto;
  padding: 0 16px 12px;
}

.studio > header {
  display: flex;
  flex-wrap: wrap;
  align-items: center;
  justify-content: space-between;
  gap: 8px 16px;
  padding: 10px 2px;

  & hgroup { display: flex; flex-wrap: wrap; align-items: baseline; gap: 0 16px }
  & h1 { font-size: 1.6rem; font-weight: 600; color: var(--paper) }
  & .row { --gap: 4px }
}

.studio > main {
  display: grid;
  grid-template: "draw sheet look" auto "table table look" 1fr / minmax(372px, 10fr) 13fr 11fr;
  gap: 12px;
  counter-reset: step;
}

.draw-panel { grid-area: draw }
.look-panel { grid-area: look }
.sheet-panel { grid-area: sheet }

.panel {
  display: flex;
  flex-direction: column;
  gap: 8px;
  min-width: 0;
  padding: 12px 14px 14px;
  border: 1px solid var(--rule);
  border-radius: 12px;
  background: var(--panel);

  & h2 { margin: 0; font: 600 1.25rem var(--font-heading); color: var(--paper) }

  & h2::before {
    counter-increment: step;
    content: counter(step);
    margin-inline-end: 0.5em;
    color: var(--brass);
  }
}

.table-panel {
  display: grid;
  grid-area: table;
  grid-template-columns: 1fr 1fr;
  gap: 10px 20px;
  align-items: center;
}

/* There's always room for every fault, so that the sliders below don't move while they're held. */
.findings {
  display: flex;
  justify-content: space-between;
  align-items: start;
  gap: 8px;
  min-height: 4.7em;
}

.findings.several { min-height: 7.8em }
.findings button { flex: none }

.measures { display: grid; gap: 6px }

.hint {
  display: flex;
  justify-content: space-between;
  align-items: baseline;
  gap: 8px;
  margin-top: -4px;
}

.toolbar { display: flex; flex-wrap: wrap; align-items: center; gap: 6px }
.toolbar select { width: auto }

.sheet-buttons {
  gap: 0;

  & button:not(.icon) { padding-inline: 8px }
  & .row { --gap: 0px }
}

/* There's room for all ten sheets on a phone. */
.sheet-row {
  gap: 0;

  & [role=tab] { position: relative; flex: 0 1 36px; justify-content: center; min-width: 0 }
  & [aria-selected=true] { border-radius: 6px 6px 0 0; background: var(--rule) }

  & .marked {
    position: absolute;
    inset: 2px auto auto calc(50% - 3.5px);
    width: 7px;
    height: 7px;
    border-radius: 50%;
    background: #ff4d5e;
  }
}

.answer {
  display: grid;
  grid-template-columns: 1fr auto;
  gap: 6px;

  & input { min-width: 0; letter-spacing: 0.1em }
  & input, & small { grid-column: 1 / -1 }
}

.print-dialog, .help-dialog {
  display: grid;
  grid-template-columns: minmax(0, 2fr) minmax(0, 1fr);
  gap: 14px 22px;
  width: min(1040px, 100vw - 24px);
  max-width: none;
  background: var(--panel);

  & h2 { font: 600 1.4rem var(--font-heading); color: var(--paper) }
  & h2, & footer { grid-column: 1 / -1; margin: 0 }
  & footer { display: flex; flex-wrap: wrap; justify-content: end; gap: 8px }
}

.help-dialog {
  grid-template-columns: minmax(0, 4fr) minmax(0, 3fr);
  width: min(860px, 100vw - 24px);

  & h3, & ul, & p, & dl { margin: 0 }
  & ul { padding-inline-start: 1.2em; color: var(--muted-foreground) }
}

#proof {
  display: block;
  width: auto;
  max-width: 100%;
  height: auto;
  max-height: 66dvh;
  margin: auto;
  background: white;
}

/* What all the pictures share. */

.picture {
  display: block;
  width: 100%;
  height: auto;
  border-radius: 8px;
  background: var(--felt);
  user-select: none;
}

.draggable { touch-action: none }
.picture:focus:not(:focus-visible) { outline: none }
#editor.drawing, #editor.drawing * { cursor: crosshair }
.paper { fill: var(--paper) }
.ink { fill: var(--ink) }
.ink.selected { fill: #14569b }

.mark {
  fill: none;
  stroke: var(--fault);
  stroke-width: 7px;
  stroke-linecap: round;
  stroke-linejoin: round;
  opacity: 0.8;
  vector-effect: non-scaling-stroke;
  pointer-events: none;
}

/* Smaller screens. */

@media (width < 1180px) {
  .studio > main { grid-template: "draw sheet" auto "look table" auto / 1fr 1fr }
  .table-panel { grid-template-columns: 1fr; align-content: start }
  .table-panel .measures { order: -1 }
}

@media (width < 780px) {
  .studio { padding-inline: 8px }
  .studio > header .row { flex: auto; justify-content: space-between; --gap: 0px }
  .studio > main { grid-template: "draw" "sheet" "look" "table" / minmax(0, 1fr) }
  .print-dialog, .help-dialog { grid-template-columns: minmax(0, 1fr) }

  /* At the bottom, a toast would cover the dialog's buttons, and the keyboard would cover it. */
  .over-printing { --toasts-inset: 16px 16px auto auto }
}

/* Without their icons, the top bar's buttons with words fit in one row. If they don't, it wraps. */
@media (width < 440px) {
  .studio > header .row > :not(.icon) { padding-inline: 5px }
  .studio > header .row > :not(.icon) svg { display: none }
}
