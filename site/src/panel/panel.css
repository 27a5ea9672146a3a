.panel { min-height: 0; overflow-y: auto; background: var(--background); }
.contents { display: grid; grid-template-columns: minmax(0, 1fr); gap: 1.2rem; padding: 1rem 1.1rem 1.5rem; }
.panel :global(h3) { margin: 0 0 0.35rem; font: 600 1.1rem var(--font-heading); letter-spacing: 0; }
.panel :global(:is(th, td)) { padding-inline: 0.4rem; }
