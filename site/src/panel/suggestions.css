.suggestions { outline: none; }
.searching { min-height: 6.4rem; align-content: center; color: var(--muted-foreground); font-weight: 400; }
progress { width: 100%; }

.suggestion {
  display: grid;
  grid-template-columns: minmax(0, 1fr) auto;
  align-items: end;
  gap: 0.35rem 0.5rem;
  padding: 0.7rem 0.8rem;
  border: 1px solid var(--border);
  border-radius: var(--radius);
}

.suggestion.best { border-color: color-mix(in srgb, var(--easy) 45%, transparent); background: color-mix(in srgb, var(--easy) 8%, transparent); }
.suggestion p { grid-column: 1 / -1; margin: 0; font-weight: 500; }
.gains { margin: 0; padding: 0; color: var(--muted-foreground); font-size: 0.9rem; list-style: none; }
.gains li { margin: 0; }
.buttons { display: flex; gap: 0.4rem; }

.warnings {
  display: flex;
  grid-column: 1 / -1;
  gap: 0.45rem;
  padding: 0.4rem 0.55rem;
  border-radius: var(--radius);
  color: var(--over);
  background: color-mix(in srgb, var(--over) 10%, var(--background));
  font-size: 0.9rem;
}

.warnings :global(svg) { flex: none; margin-top: 0.2em; }
.warnings ul { display: grid; gap: 0.25rem; margin: 0; padding: 0; list-style: none; overflow-wrap: anywhere; }
.warnings li { margin: 0; }

/* The gap keeps "microwave 3" and "0%" from reading as 30%. */
.warnings strong { margin-inline-start: 0.3em; color: inherit; white-space: nowrap; }

details { margin: 0.3rem 0 0; padding: 0; border: 0; }
summary { padding: 0.3rem 0; color: var(--primary-text); font-size: 0.9rem; font-weight: 500; }
details .suggestion { margin-top: 0.5rem; }
