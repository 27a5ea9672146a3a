.tools { display: flex; align-items: center; gap: 0.15rem; margin-inline-end: auto; }
.caption { margin-inline: 0.5rem 0.25rem; padding-inline-start: 0.8rem; border-inline-start: 1px solid #ffffff2b; color: #9bb9c8; font-size: 0.8rem; }
button[aria-pressed="true"] { background: #e3c58f; color: #14242e; }
