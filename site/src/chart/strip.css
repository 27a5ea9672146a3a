.strip { padding: 0.5rem 1rem 0.4rem; background: #051823cc; border-top: 1px solid #ffffff14; }
.caption { display: flex; flex-wrap: wrap; align-items: center; gap: 0.3rem 1rem; padding: 0 0.25rem 0.3rem; }
h3 { flex: 1; white-space: nowrap; margin: 0; color: #9bb9c8; font: 500 0.8rem var(--font-sans); letter-spacing: 0; }

.bars { display: flex; overflow-x: auto; scrollbar-width: thin; }

.bar {
  display: grid;
  flex: 1 0 3.15rem;
  max-width: 6rem;
  grid-template-columns: 100%;
  justify-items: center;
  gap: 0.15rem;
  padding: 0.25rem 0;
  border-radius: 0.4rem;
  color: #9bb9c8;
  outline-offset: -2px;
}

.bar:hover { background: #ffffff0f; }
.bar[aria-pressed="true"] { background: #ffffff1f; color: #fff; }
.figure { color: var(--level); font-size: 0.75rem; font-weight: 600; line-height: 1; }
.label { font-size: 0.66rem; line-height: 1.1; white-space: nowrap; }

.well { position: relative; width: 100%; height: 3rem; }
.fill { position: absolute; inset: auto 28% 0; min-height: 2px; border-radius: 3px 3px 0 0; background: var(--level); transition: height 0.3s; }
.before { position: absolute; inset: auto 22% 0; border: 1px solid #ffffff88; border-bottom: 0; border-radius: 3px 3px 0 0; }

/* This line marks 100%, on a scale that goes up to 250%. */
.well::after { content: ""; position: absolute; inset: auto 0 40%; border-top: 1px dashed #ffffff66; }

.symbols, .cut { display: flex; gap: 0.15rem; }
.symbols :global(svg) { width: 0.85rem; height: 0.85rem; }
.cut { color: var(--cut-off); }
