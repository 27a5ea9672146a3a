.cut small { display: block; color: var(--muted-foreground); font-size: 0.82rem; font-weight: 400; }
.over { color: var(--over); }

ul { margin: 0; padding: 0; list-style: none; }
li { margin: 0; border-top: 1px solid var(--border); }

.cut { display: flex; justify-content: space-between; align-items: center; gap: 1rem; width: 100%; padding: 0.45rem 0.5rem; font-weight: 500; text-align: start; }
.cut:hover, .cut[aria-current="true"] { background: var(--accent); }
.cut strong { color: var(--cut-off); white-space: nowrap; }
