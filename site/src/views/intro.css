.intro {
  display: flex;
  gap: 0.4rem 1.5rem;
  align-items: center;
  min-height: 4.75rem;
  padding: 0.7rem 0;
}

/* A friend's duet may have any name, with runs of spaces or none at all. */
h2 {
  flex: none;
  max-width: 50%;
  font-size: 2rem;
  font-weight: 500;
  line-height: 1.1;
  white-space: pre-wrap;
  overflow-wrap: anywhere;
}

h2.long { font-size: 1.5rem }
.words { flex: 1; font-size: 0.95rem; line-height: 1.45; color: #d9cfbb }
.words p { max-width: 46rem }
.words .hint { margin-top: 0.3rem; padding-left: 0.6rem; border-left: 2px solid; color: var(--brass) }

/* notices.css keeps copying's notices clear of where this lies, on a wide screen and a narrow one. */
label { display: flex; gap: 0.5rem; align-items: center; font-size: 0.95rem }
input { width: min(17rem, 20vw) }

@media (max-width: 52rem) {
  .intro { flex-wrap: wrap; justify-content: space-between; gap: 0; min-height: 0; padding: 0.2rem 0.4rem 0.4rem }
  h2 { flex: 1; max-width: none; font-size: 1.5rem }
  h2.long { font-size: 1rem }

  /* On a touch screen the button is taller than the title, and mustn't push the paper down. */
  button { margin-block: -0.4rem }

  /* The field shares the title's line, for the same reason. */
  h2:has(~ label) { flex: none }
  label { flex: 1; margin: -0.1rem 0 0 1rem; font-size: 0.85rem }
  input { flex: 1; width: 0; height: 1.75rem; min-height: 0; padding-block: 0 }

  .words { order: 1; flex-basis: 100%; font-size: 0.85rem; line-height: 1.3 }
}
