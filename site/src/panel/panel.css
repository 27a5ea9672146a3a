.panel { min-height: 0; overflow-y: auto; background: var(--background); }
.panel :global([role="tablist"]) { margin: 0; padding-inline: 1.1rem; }

.contents {
  display: grid;
  grid-template-columns: minmax(0, 1fr);
  align-content: start;
  gap: 1.2rem;
  margin: 0;
  padding: 1rem 1.1rem 1.5rem;
}

/* The rest is shared by all that the panel shows. */
.panel :global(h3) { margin: 0 0 0.35rem; font: 600 1.1rem var(--font-heading); letter-spacing: 0; }
.panel :global(.hint) { margin: 0 0 0.5rem; color: var(--muted-foreground); font-size: 0.87rem; }
.panel :global(.load) { color: var(--level); }
.panel :global(:is(th, td)) { padding-inline: 0.35rem; }
.panel :global(td.wrap) { min-width: 0; }
.panel :global(td small) { display: block; color: var(--muted-foreground); font-size: 0.82rem; font-weight: 400; }
.panel :global(td .year-figure) { margin-top: 0.1rem; font-size: 0.75rem; white-space: normal; }
.panel :global(td input) { width: 4.6rem; min-width: 0; padding-inline: 0.4rem 0.1rem; }
.panel :global(td .plain) { font-weight: 500; text-align: start; }
.panel :global(input:user-invalid) { border-color: var(--over); }
.panel :global(button.small:not(.primary, .ghost)) { box-shadow: inset 0 0 0 1px var(--input); }

@media (width < 420px) {
  .panel :global(:is(th, td)) { padding-inline: 0.25rem; }
}
