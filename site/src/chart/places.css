.shelf, .reef, .land { pointer-events: none; }
.shelf { fill: #1b7f9c; opacity: 0.13; }
.reef { fill: #35c2c4; opacity: 0.2; }
.land { fill: #3f8262; stroke: #dccf9f; stroke-width: 2.5; stroke-linejoin: round; }

.mark { color: #0b2a3c; }
.mark :global(svg) { width: 18px; height: 18px; }
.disc { fill: #f8f3e3; stroke: #071d2b; stroke-width: 2; }

.mark text {
  text-anchor: middle;
  stroke: #082536;
  stroke-width: 4;
  stroke-linejoin: round;
  paint-order: stroke;
}

.name { fill: #f8f3e3; font: 600 17px var(--font-heading); }
.alarm { fill: var(--cut-off); font-size: 14px; font-weight: 700; }
.cut-off .disc { fill: var(--cut-off); }

.mast { color: #e3c58f; }
.mast .disc { fill: #071d2b; stroke: currentColor; stroke-width: 1.5; }
.mast .name { fill: #e3c58f; font: italic 14px var(--font-heading); }
.mast.down { color: #1c2f3b; }
.mast.down .disc { fill: #dfe8ee; stroke: #fff; }

.tether { fill: #071d2b; stroke: #e3c58f; stroke-width: 1.5; pointer-events: none; }
.tether path { stroke-dasharray: 2 4; }

/* A phone shows the whole chart very small, so what has to be read is drawn larger. */
@media (width < 680px) {
  .mark > g { scale: 1.4; }
}
