.drawers {
  width: min(46rem, 100vw - 1rem);
  max-width: none;
  padding: 0 var(--edge) var(--edge);
  background: #1b2628;
  overscroll-behavior: contain;
  scroll-padding-top: 6rem;
  --edge: min(1.5rem, 4vw);
}

.drawers > * + * { margin-top: 0.8rem }

/* A phone has no Escape key, so the way out stays in sight while the drawers scroll under it. */
.drawers > header {
  position: sticky;
  top: 0;
  z-index: 1;
  margin: 0 calc(-1 * var(--edge)) -0.5rem;
  padding: var(--edge) var(--edge) 0.5rem;
  background: inherit;
}

header { display: flex; flex-wrap: wrap; gap: 0 1rem; justify-content: space-between; align-items: center }
h2 { font-size: 1.6rem; font-weight: 500 }
h3 { font-size: 1.15rem; color: var(--brass) }
p { font-size: 0.88rem; color: var(--dim) }
.counts { color: var(--cream); font-variant-numeric: tabular-nums }

.drawer {
  padding: 0.7rem 0.9rem 0.9rem;
  border-radius: 10px;
  background: linear-gradient(160deg, #4a2c1b, #301b10 60%, #3a2214);
  box-shadow: inset 0 1px 0 #ffffff26, 0 3px 8px #0007;
}

.duets {
  display: grid;
  grid-template-columns: repeat(auto-fill, minmax(var(--entry-size), 1fr));
  gap: 0.55rem 0.4rem;
  justify-items: center;
  margin-top: 0.7rem;
  --entry-size: 2.3rem;
}

@media (max-width: 52rem) {
  .duets { row-gap: 0.3rem; --entry-size: 2.75rem }
}
