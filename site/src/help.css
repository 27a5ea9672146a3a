.help { width: min(54rem, 94vw); max-width: none; }
header { display: flex; align-items: center; justify-content: space-between; }
h2 { margin: 0; font: 600 1.5rem var(--font-heading); }
h3 { margin: 0 0 0.3rem; font: 600 1.1rem var(--font-heading); }
.halves { display: flex; flex-wrap: wrap; gap: 0 2.5rem; }
.halves > :first-child { flex: 3 1 22rem; }
.halves > :last-child { flex: 2 1 15rem; }
ul { margin: 0 0 1rem; padding-inline-start: 1.1rem; }
li { margin-block: 0.3rem; }
