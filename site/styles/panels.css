.strip { margin: 0; }
.strip svg { display: block; width: 100%; background: #201b16; cursor: ew-resize; touch-action: pan-y; user-select: none; }
.strip text { fill: var(--chalk); font-size: 22px; text-anchor: middle; }
.strip .note { fill: var(--dim); font-size: 17px; }
.strip .level-name { fill: var(--chalk); text-anchor: start; paint-order: stroke; stroke: #201b16; stroke-width: 0.4em; stroke-linejoin: round; }
.strip .at-right { text-anchor: end; }
.strip .level { stroke: #51463a; stroke-width: 1.5; stroke-dasharray: 3 7; }
.zone-shadow { fill: var(--fill); opacity: 0.1; }
.zone-soup { fill: #d9542a; opacity: 0.13; }
.area-direct { fill: #c99a43; }
.area-fill { fill: var(--fill); }
.cells { shape-rendering: crispEdges; }
.cursor line { stroke: var(--chalk); stroke-width: 2.5; }
.cursor circle { fill: var(--chalk); }
.cursor text { font-weight: 700; paint-order: stroke; stroke: #201b16; stroke-width: 6; }

.strip figcaption { display: flex; flex-wrap: wrap; gap: 0.1rem 1rem; margin-top: 0.5rem; color: var(--dim); font-size: 0.78rem; }
.strip strong { color: var(--chalk); }
.key::before { content: ""; display: inline-block; width: 0.7em; height: 0.7em; margin-right: 0.4em; border-radius: 2px; }
.key-direct::before { background: #c99a43; }
.key-shadow::before { background: var(--shadow); }
.key-soft-edge::before { background: var(--soft-edge); }
.key-fill::before { background: var(--fill); }

.nothing-to-measure { display: grid; place-items: center; aspect-ratio: 1240 / 326; background: #201b16; color: var(--dim); }

.controls { display: grid; grid-template-columns: repeat(auto-fit, minmax(min(13rem, 45%), 1fr)); gap: 0.5rem 1.75rem; margin-top: 1rem; }
/* The figure's column has a fixed width, so that a longer figure can't wrap the label. */
.slider { display: grid; grid-template-columns: minmax(0, 1fr) 6ch; align-items: end; align-content: end; gap: 0 0.5rem; color: var(--dim); font-size: 0.82rem; font-weight: 400; }
.slider span { grid-area: 1 / 1; }
.slider b { grid-area: 1 / 2; justify-self: end; white-space: nowrap; color: var(--chalk); font-variant-numeric: tabular-nums; }
.slider input { grid-column: 1 / -1; width: 100%; }

.photo { align-self: start; margin: 0; padding: 0.5rem; border-radius: 3px; background: var(--paper); }
#photo { display: block; width: 100%; background: var(--night); }
.photo figcaption { margin: 0.45rem 0 0; color: var(--ink); font: italic 0.92rem var(--font-heading); text-align: center; }

.panel { display: grid; align-content: start; gap: 0.55rem; }
.panel header { display: flex; flex-wrap: wrap; justify-content: space-between; align-items: baseline; gap: 0 0.5rem; font-size: 0.82rem; }
.panel h2 { color: var(--dim); font: 600 0.7rem var(--font-sans); letter-spacing: 0.09em; text-transform: uppercase; }

.sheet { grid-template: "title buttons" auto "lines buttons" 1fr / minmax(0, 1fr) auto; gap: 0.3rem 1rem; margin: 0.75rem 0 0; padding: 0.7rem 0.9rem; border: 1px solid var(--rule); border-radius: 0.6rem; font-size: 0.9rem; }
.sheet :is(p, ul, .room) { grid-area: lines; min-height: 3lh; margin: 0; padding: 0; line-height: 1.35; list-style: none; }
.sheet li { margin: 0; }
.sheet p { color: var(--dim); }
.sheet-buttons { grid-area: buttons; display: grid; align-content: center; gap: 0.4rem; }

.pips { display: flex; gap: 2px; }
.pips span { flex: 1; height: 1.75rem; border-radius: 2px; background: var(--direct); }
.pips .stopped { background: #3a4160; }
#tally { color: var(--dim); font-size: 0.9rem; }
#tally b, .figures dd { color: var(--chalk); font: 600 1.5rem / 1.2 var(--font-heading); font-variant-numeric: lining-nums tabular-nums; }
#tally .visible { color: var(--direct); }
#tally .blocked { color: #a3b0d6; }

.figures { display: grid; grid-template-columns: 1fr 1fr; gap: 0.6rem 0.75rem; }
.figures div { display: block; padding-top: 0.4rem; border-top: 1px solid var(--rule); }
/* This has a line of its own, or a drag would wrap and unwrap it at every half centimeter. */
.figures small { display: inline-block; width: 100%; vertical-align: top; font: 400 0.78rem / 1 var(--font-sans); white-space: nowrap; }
.figures dt { color: var(--dim); font-size: 0.78rem; }

@media (max-width: 40rem) {
  .strip text { font-size: 36px; }
  .strip .note { font-size: 30px; }
  .sheet { grid-template: "title" "lines" "buttons" / minmax(0, 1fr); }
  .sheet :is(p, ul, .room) { min-height: 0; }
  .sheet :is(ul, .room) > * + * { margin-top: 0.3rem; }
  .sheet-buttons { grid-template-columns: 1fr 1fr; margin-top: 0.3rem; }
  .figures small { display: inline; vertical-align: baseline; }
}
