.ray-switches { display: flex; flex-wrap: wrap; gap: 0.4rem 1.25rem; margin-bottom: 0.5rem; }
.ray-switches > span { margin-left: auto; }
.ray-switches > * { color: var(--dim); font-size: 0.82rem; }

/* Lengths inside the drawing are the room's millimeters. */
.stage { position: relative; overflow: hidden; border-radius: 0.75rem 0.75rem 0 0; background: var(--room); }
.stage canvas { position: absolute; inset: 0; width: 100%; height: 100%; }
.stage svg { position: relative; display: block; width: 100%; touch-action: pan-y; user-select: none; }
.stage text { fill: var(--chalk); font-size: 19px; text-anchor: middle; pointer-events: none; }

.stage .table { fill: #4a3524; }
.stage .tick { stroke: #a68b6c; stroke-width: 2; }
.stage .scale { fill: #cdb596; font-size: 16px; }
.stage .bowl { fill: #ece6da; }
.stage .far-wall { fill: #ece6da; opacity: 0.2; }
.stage .soup { fill: #d9542a; }
.stage .vegetables { fill: #f29b45; }
.stage .herb { fill: #5f8a3a; }

.steam path { fill: none; stroke: white; stroke-width: 5; stroke-linecap: round; opacity: 0.09; }

.grab-area { fill: transparent; }
.housing { fill: #6f5f4b; stroke: #2a231b; stroke-width: 2; }
.pane { fill: #fff8e1; }
.camera-body { fill: #aeb6c2; }
.lens { fill: #3b414c; stroke: #aeb6c2; stroke-width: 1.5; }
.lens-rings { stroke: #77808e; stroke-width: 1.5; }
.glass { fill: var(--trace); }
.board-white { fill: white; }
.guessing .board-white { fill: rgb(255 255 255 / 0.3); stroke: white; stroke-width: 2; }
.unlit .pane { fill: #8d8474; }
.example { fill: none; stroke: var(--chalk); stroke-width: 2.5; stroke-dasharray: 9 7; }
.board-black { fill: #050505; stroke: #b9b2a6; stroke-width: 1.5; }
.planned :is(.housing, .board) { fill: none; stroke: var(--chalk); stroke-width: 2.5; stroke-dasharray: 9 5; }
.planned .pane { fill: none; }
.planned .board-black { stroke: var(--stopped); }

.movable, .handle { cursor: grab; outline: none; }
.pressed, .pressed * { cursor: grabbing; }
.fixed { pointer-events: none; }
/* A window's parts are replaced when it becomes a lamp, and a finger on one would be lost with it. */
.housing, .pane { pointer-events: none; }
.movable .grab-area { stroke: rgb(255 255 255 / 0.35); stroke-width: 2; stroke-dasharray: 3 7; }
.movable:hover .grab-area { fill: rgb(255 255 255 / 0.06); }
.movable:focus-visible .grab-area { stroke: var(--chalk); stroke-width: 3; stroke-dasharray: 8 6; }
.knob { fill: var(--night); stroke: var(--chalk); stroke-width: 3; }
.handle:hover .knob { fill: var(--direct); }
.probe { cursor: ew-resize; }
.probe .pin { fill: var(--chalk); stroke: var(--night); stroke-width: 2; }
.probe .arrows { fill: none; stroke: var(--ink); stroke-width: 2.5; stroke-linecap: round; }

.rays { pointer-events: none; }
.rays polyline { fill: none; stroke-linejoin: round; }
.beam { stroke: var(--direct); stroke-width: 1.6; opacity: 0.9; }
.beam.stopped { stroke: var(--stopped); stroke-dasharray: 6 5; }
.edge-ray { stroke: var(--direct); stroke-width: 4.5; }
.landing { fill: var(--direct); }
.fill-ray { stroke: var(--fill); stroke-width: 1.6; opacity: 0.85; }
.trace { stroke: var(--trace); stroke-width: 1; opacity: 0.4; }
.trace.glaring { stroke: var(--glare); stroke-width: 1.5; opacity: 0.9; }
.mark-shadow { stroke: var(--shadow); stroke-width: 10; }
.mark-soft-edge { stroke: var(--soft-edge); stroke-width: 10; }
.wedge { fill: var(--trace); opacity: 0.13; }
.glare-marks { fill: white; shape-rendering: crispEdges; filter: drop-shadow(0 0 7px var(--glare)); }
.sample { fill: var(--direct); }
.sample.stopped { fill: #55618a; }

@media (max-width: 40rem) {
  .stage text { font-size: 34px; }
  .stage .scale { font-size: 28px; }
  .beam, .fill-ray { stroke-width: 2.4; }
  .edge-ray { stroke-width: 7; }
  .landing { r: 9px; }
  .planned :is(.housing, .board) { stroke-width: 4; }
  .knob { r: 15px; stroke-width: 5; }
}
