.headline { display: flex; align-items: start; gap: 0.5rem 1.5rem; padding: 0.9rem 1.25rem 0; }

/* There is room for a longer story, so that the chart stays still while the outages go by. */
.story { flex: 1; min-width: 0; min-height: 4.7rem; }
h2 { margin: 0; color: #f8f3e3; font: 600 clamp(1.15rem, 1.75vw, 1.6rem)/1.25 var(--font-heading); letter-spacing: 0; }
p { margin: 0.15rem 0 0; color: #b5cfdc; line-height: 1.35; }

.totals { display: flex; gap: 1.3rem; margin: 0; white-space: nowrap; }
dt { color: #9bb9c8; font-size: 0.78rem; }
dd { margin: 0; color: var(--level, #f8f3e3); font-size: 1.3rem; font-weight: 600; font-variant-numeric: tabular-nums; }
small { color: #9bb9c8; font-size: 0.75rem; font-weight: 400; }
.lost dd { color: var(--cut-off); }

@media (width < 680px) {
  .headline { flex-direction: column; align-items: stretch; gap: 0; padding: 0.75rem 0.9rem 0.9rem; }
  .story { flex: none; min-height: 4.7rem; }
  .totals { justify-content: space-between; gap: 0.5rem; }
}
