/*
  Pointing at a note changes the report, so a report that set its own height would move the page, or
  cover that note, under the pointer. It lies in a slot instead, whose size only the screen decides.
*/
.slot { position: relative; min-height: 2.75rem; max-height: 30svh; font-size: 0.95rem; line-height: 1.15 }

/* This makes room for the longest report, beside the widest button. The indent allows for its bold. */
.slot::before {
  content: "G5 on beat 20 isn't in the duet. It comes from the hole G5 at step 8 and the comb on peg 13.";
  display: block;
  max-height: inherit;
  overflow: hidden;
  padding: 0.25rem 13rem 0.25rem 1rem;
  text-indent: 0.5em;
  visibility: hidden;
}

.report {
  position: absolute;
  inset: 0;
  display: flex;
  gap: 1rem;
  align-items: safe center;
  overflow-y: auto;
  padding: 0 0.4rem 0 1rem;
  border-radius: 8px;
  background: #0005;
  transition: background-color 0.4s, box-shadow 0.4s;
}

.report p { flex: 1 }
.report b { color: var(--brass) }
.report.passed { background: #54400f; box-shadow: 0 0 0 1px var(--brass), 0 0 28px #e0b25c77 }
.report.passed b { font: 600 1.15rem / 1 var(--font-heading); color: #ffe7ab }

@media (max-width: 52rem) {
  .slot { font-size: 0.82rem }
  .slot::before { padding: 0.1rem 10rem 0.1rem 0.6rem }
  .report { gap: 0.4rem; padding-left: 0.6rem }
  .report.passed b { font-size: 0.95rem }
  .report button { padding-inline: 0.5rem; font-size: 0.78rem }
}

/* On a phone the button takes two lines, so that the report needs only three. */
@media (max-width: 30rem) {
  .slot::before { padding-right: 5.4rem }
  .report { gap: 0.2rem; padding-right: 0.2rem }

  .report :is(button, .button) {
    flex: none;
    width: 5rem;
    padding: 0 0.25rem;
    font-size: 0.78rem;
    line-height: 1.15;
    text-align: center;
    white-space: normal;
  }

  .report :global(svg) { display: none }
}
