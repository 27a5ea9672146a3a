.to-buy { outline: none; }
header { display: flex; align-items: center; justify-content: space-between; min-height: 2.3rem; }
.to-buy header h3 { margin: 0; }

.clear { margin: 0; font-weight: 500; }
.early, .lost { margin: 0.6rem 0 0; font-size: 0.87rem; }
.early { color: var(--busy); }
.lost { color: var(--cut-off); }

.due { white-space: nowrap; }
.order { display: flex; align-items: center; justify-content: end; gap: 0.6rem; }

/* The row's own button covers all of it, and this one has to be above that. */
.order button { position: relative; z-index: 1; }
.too-large { width: 3.6rem; color: var(--over); font-size: 0.82rem; line-height: 1.15; text-align: center; white-space: normal; }

/* This takes the width that the figures give their column, so it never pushes Book out of sight. */
.remark { width: 0; min-width: 100%; margin-top: 0.2rem; line-height: 1.15; white-space: normal; }

/* On a phone the button goes under the figures, which leaves the link's name its room. */
@media (width < 480px) {
  .order { flex-direction: column; align-items: end; gap: 0.2rem; }
  .too-large { width: 5rem; text-align: end; }
}
