.notice {
  position: absolute;
  z-index: 1;
  inset: -1.2rem 1rem auto;
  display: flex;
  align-items: center;
  gap: 0.4rem;
  width: fit-content;
  margin-inline: auto;
  padding: 0.25rem 0.35rem 0.25rem 0.9rem;
  border: 1px solid #e3c58f;
  border-radius: 0.6rem;
  background: #051823f2;
  color: #f8f3e3;
}

p { margin: 0 0.4rem 0 0; line-height: 1.25; }
