.years { padding: 0.3rem 1rem; background: #051823cc; border-top: 1px solid #ffffff14; }
.choices { display: flex; overflow-x: auto; scrollbar-width: thin; }

.year {
  display: grid;
  flex: 1 0 auto;
  min-width: 3.2rem;
  justify-items: center;
  gap: 0;
  padding: 0.25rem 0.3rem;
  border-radius: 0.4rem;
  color: #b5cfdc;
  font-size: 0.82rem;
  line-height: 1.25;
  white-space: nowrap;
  outline-offset: -2px;
}

.year:hover { background: #ffffff0f; }
.year[aria-pressed="true"] { background: #ffffff1f; color: #fff; box-shadow: inset 0 -2px #e3c58f; }
strong { color: var(--level); font-weight: 600; font-variant-numeric: tabular-nums; }
p { margin: 0.25rem 0.25rem 0; color: var(--busy); font-size: 0.82rem; line-height: 1.3; }
