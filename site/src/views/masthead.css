header {
  display: flex;
  flex-wrap: wrap;
  gap: 0.6rem 1rem;
  align-items: center;
  padding: 0.8rem 0;
  border-bottom: 1px solid #e0b25c2e;
}

h1 { margin-right: auto; font-size: 1.4rem; font-weight: 500; color: var(--brass) }
em { color: var(--cream) }

nav, .twelve { display: flex; gap: 0.35rem; align-items: center }

.workshop, .cabinet { width: auto; padding: 0 0.8rem; border-radius: 1rem }

@media (max-width: 62rem) {
  header { gap: 0; padding: 0 0.4rem }

  /* Workshop and Cabinet stay in sight, while the twelve scroll beside them. */
  nav { order: 1; flex: 0 0 100%; min-width: 0 }
  .workshop, .cabinet { margin-top: 2px; padding: 0 0.6rem }

  /* The padding makes room for the stars and the ring, which the scrolling row would cut off. */
  .twelve { padding: 7px 6px 5px 4px; overflow-x: auto; scrollbar-width: none }
}
