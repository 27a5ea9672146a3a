.inspector {
  position: sticky;
  top: 0;
  z-index: 3;
  max-height: 70%;
  overflow-y: auto;
  display: grid;
  grid-template-columns: minmax(0, 1fr);
  gap: 0.6rem;
  padding: 0.7rem 1.1rem 0.9rem;
  border-bottom: 1px solid var(--border);
  background: color-mix(in srgb, var(--primary) 7%, var(--background));
}

header, .actions { display: flex; align-items: center; justify-content: space-between; gap: 0.5rem; }
.inspector header h3, .inspector p.hint { margin: 0; }
.remove { margin-inline-start: auto; color: var(--over); }

.field { display: grid; gap: 0.4rem; }
.numbers { display: grid; grid-template-columns: 6fr 7fr 7fr; align-items: start; gap: 0.5rem; }
.numbers :global(:is(input, select)) { width: 100%; min-width: 0; }
.numbers :global(label) { min-width: 0; white-space: nowrap; }
.masts { display: flex; flex-wrap: wrap; gap: 0.2rem 1rem; }
.masts:empty { display: none; }

.lane { display: grid; grid-template-columns: 1fr auto; gap: 0.1rem 0.5rem; margin-top: 0.3rem; font-size: 0.92rem; }
.gauge { grid-column: 1 / -1; height: 5px; border-radius: 3px; background: var(--border); }
.gauge span { display: block; height: 100%; border-radius: inherit; background: var(--level); transition: width 0.3s; }

@media (width < 1000px) {
  .inspector { position: fixed; inset: auto 0 0; max-height: 45dvh; box-shadow: 0 -4px 20px #0005; }
}
