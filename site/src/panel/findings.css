.verdict h2 { margin: 0; color: var(--over); font: 600 1.4rem/1.25 var(--font-heading); letter-spacing: 0; }
.verdict.clear h2 { color: var(--foreground); }
.verdict p { margin: 0.15rem 0 0; color: var(--muted-foreground); font-size: 1rem; }
