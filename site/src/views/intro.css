.intro {
  display: flex;
  gap: 0.4rem 1.5rem;
  align-items: center;
  min-height: 4.75rem;
  padding: 0.7rem 0;
}

h2 { flex: none; font-size: 2rem; font-weight: 500; line-height: 1.1 }
.words { flex: 1; font-size: 0.95rem; line-height: 1.45; color: #d9cfbb }
.words p { max-width: 46rem }
.words .hint { margin-top: 0.3rem; padding-left: 0.6rem; border-left: 2px solid; color: var(--brass) }

@media (max-width: 52rem) {
  .intro { flex-wrap: wrap; justify-content: space-between; gap: 0; min-height: 0; padding: 0.2rem 0.4rem 0.4rem }
  h2 { font-size: 1.5rem }

  /* On a touch screen the button is taller than the title, and mustn't push the paper down. */
  button { margin-block: -0.4rem }
  .words { order: 1; flex-basis: 100%; font-size: 0.85rem; line-height: 1.3 }
}
