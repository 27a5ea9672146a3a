.tools { display: flex; align-items: center; gap: 0.15rem; margin-inline-end: auto; }
.caption { margin-inline: 0.5rem 0.25rem; padding-inline-start: 0.8rem; border-inline-start: 1px solid #ffffff2b; color: #9bb9c8; font-size: 0.8rem; }
button[aria-pressed="true"] { background: #e3c58f; color: #14242e; }

@media (width < 1180px) {
  .tools { order: 1; width: 100%; }
}

@media (width < 680px) {
  .caption { display: none; }
  button { flex: 1; flex-direction: column; gap: 0.1rem; height: auto; padding: 0.35rem 0; font-size: 0.72rem; }
}
