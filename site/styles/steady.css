/* These keep the page from shifting under her finger, along with src/steady.stet. */

/* The unseen copy of some words is drawn from an attribute, so that it isn't text on the page. */
[data-room-for], .sheet .room { visibility: hidden; }
[data-room-for]::before { content: attr(data-room-for); }

/* Then no real figure is wider than the made-up one in that copy. */
.reply, .sheet { font-variant-numeric: tabular-nums; }

/* The reply, its copies and the guess buttons share one cell, which is as tall as the tallest. The
   move sheet's lines share theirs in panels.css. */
.reply { display: grid; align-items: start; }
.reply > * { grid-area: 1 / 1; }

/* Passage 8 never replies, and keeps no room. Its empty reply is taken out of the task's grid, where
   it would add a gap. `display: none` would do that too, but a screen reader announces a status only
   if it was there before it changed, as on turning to the shoot. */
.reply:not(:has([data-room-for])) { position: absolute; }

/* Or the browser would scroll to follow a label or a line that she's moving. */
.stage, .strip svg, #sheet { overflow-anchor: none; }
