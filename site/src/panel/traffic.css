form { display: grid; grid-template-columns: minmax(0, 1fr) minmax(0, 1fr) 5.8rem; align-items: center; gap: 0.6rem 0.5rem; }
form :is(select, input[type="number"]) { width: 100%; min-width: 0; }
form button { width: 100%; }
.both { grid-column: 1 / 3; }

.traffic { outline: none; }
.traffic .growth { max-width: 3.8rem; }
.follow { display: flex; justify-content: start; align-items: center; gap: 0.45rem; width: 100%; padding-block: 0.3rem; }
.follow :global(svg) { flex: none; color: var(--muted-foreground); }
.follow:hover, .follow[aria-pressed="true"], .follow[aria-pressed="true"] :global(svg) { color: var(--primary-text); }
.follow[aria-pressed="true"] { text-decoration: underline; }
.lost { color: var(--cut-off); font-size: 0.82rem; font-weight: 600; white-space: nowrap; }

@media (width < 420px) {
  .follow :global(svg) { display: none; }
}
