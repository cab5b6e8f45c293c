svg { display: block; width: 100%; font-size: 13px; font-variant-numeric: tabular-nums; }
text { fill: var(--faded-ink); text-anchor: middle; }
.thumbnail { fill: var(--truth); }

.tick line { stroke: #e2d7bf; }
.tick text { text-anchor: end; }
.tick.suspect text { fill: var(--lie); font-weight: 700; }
.baseline { stroke: var(--ink); stroke-width: 1.5; }

/* Marks are translucent, so that a big balloon can't cover up its neighbor. */
.mark { fill: var(--mark, var(--truth)); fill-opacity: 0.45; transition: fill 0.9s, fill-opacity 0.9s; }
.measured .mark { fill-opacity: 0.88; }
.stripe { fill: #fff3d6; fill-opacity: 0.18; stroke: #fff3d6; stroke-opacity: 0.6; }

.value { fill: var(--ink); font-weight: 600; paint-order: stroke; stroke: var(--paper); stroke-width: 3px; stroke-linejoin: round; }
