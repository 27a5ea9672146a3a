.legend { display: flex; flex-wrap: wrap; align-items: center; gap: 0.2rem 0.8rem; margin: 0; padding: 0; color: #9bb9c8; font-size: 0.78rem; list-style: none; }
li { display: flex; align-items: center; gap: 0.3rem; margin: 0; white-space: nowrap; }
.sample { gap: 0.5rem; padding: 0 0.5rem; border: 1px solid #2f6480; border-radius: 1rem; }
.sample strong { color: var(--easy); }
.swatch::before { content: ""; width: 0.8rem; height: 0.25rem; border-radius: 1rem; background: var(--level); }
.cut :global(svg) { width: 0.85rem; height: 0.85rem; color: var(--cut-off); }

@media (width < 1180px) {
  .legend { order: 1; width: 100%; }
}

@media (width < 680px) {
  .legend { justify-content: space-between; gap: 0.2rem; font-size: 0.72rem; }
}
