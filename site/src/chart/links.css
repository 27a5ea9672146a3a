.wire { cursor: pointer; }
.wire path { fill: none; }
.halo { stroke: transparent; stroke-linecap: round; }
.halo.lit { stroke: #ffffff30; }
.casing { stroke: #2f6480; }
.wire-microwave .casing { stroke-dasharray: 16 5; }
.wire-satellite .casing { stroke-dasharray: 4 5; }
.wire.down .casing { stroke: #8195a3; opacity: 0.3; }

.stream { stroke: var(--level); stroke-linecap: round; stroke-dasharray: 3 13; }
.stream.level-busy { stroke-dasharray: 7 9; }
.stream.level-over { stroke-dasharray: 11 5; filter: drop-shadow(0 0 5px var(--level)); }

/* The steps spare the browser from painting the chart at every frame. */
@media (prefers-reduced-motion: no-preference) {
  .stream { animation: flow 0.7s steps(16) infinite; }
}

@keyframes flow {
  to { stroke-dashoffset: -16; }
}

.tag { color: #a9c7d6; font-size: 14px; font-variant-numeric: tabular-nums; }
.tag :global(svg) { width: 14px; height: 14px; }
.tag .long { font-size: 11px; }
.plate { fill: #071d2b; stroke: #2f6480; stroke-width: 1.5; }
.cost { fill: currentColor; }
.reading { fill: var(--level); font-weight: 700; text-anchor: end; }

.note {
  fill: var(--level);
  font-size: 13px;
  font-weight: 600;
  text-anchor: middle;
  stroke: #071d2b;
  stroke-width: 4;
  stroke-linejoin: round;
  paint-order: stroke;
}

.tag.level-busy .plate { stroke: var(--level); }
.tag.level-over { color: #3b0509; }
.tag.level-over .plate { fill: var(--level); stroke: #ffd9d9; }
.tag.level-over .reading { fill: currentColor; }
.tag.down { color: #1c2f3b; }
.tag.down .plate { fill: #dfe8ee; stroke: #fff; }
.tag.down .reading { fill: currentColor; }

.faded { opacity: 0.35; }
