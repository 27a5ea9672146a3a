.top {
  display: flex;
  grid-column: 1 / -1;
  align-items: center;
  gap: 0.25rem;
  padding: 0.4rem 0.9rem 0.4rem 1.25rem;
  border-bottom: 1px solid #ffffff1a;
  background: #051823;
  color: #f8f3e3;
}

h1 { display: flex; align-items: center; gap: 0.55rem; margin: 0 2rem 0 0; color: inherit; font: 600 1.15rem/1.1 var(--font-heading); letter-spacing: 0.01em; }
h1 :global(svg) { color: #e3c58f; }

@media (width < 1180px) {
  .top { flex-wrap: wrap; gap: 0.1rem; padding-inline: 0.75rem 0.4rem; }
  h1 { flex: 1; margin: 0; }
}

@media (width < 500px) {
  h1 { font-size: 1rem; }
  h1 :global(svg) { display: none; }
}
