/*
  Pointing at a note changes the report, so a report that set its own height would move the page, or
  cover that note, under the pointer. It lies in a slot instead, whose size only the screen decides.
*/
.slot {
  /* The room for the widest button in report.stet. layout.tests checks that the report fits beside it. */
  --button-width: 11.6rem;
  --before-words: 1rem;
  --before-button: 1rem;
  --after-button: 0.4rem;

  position: relative;
  min-height: 2.75rem;
  max-height: 30svh;
  font-size: 0.95rem;
  line-height: 1.15;
}

/* An unseen copy of the longest report gives the slot its height. The indent allows for its bold. */
.slot::before {
  content: attr(data-longest-report);
  display: block;
  max-height: inherit;
  overflow: hidden;
  padding-block: 0.25rem;
  padding-inline: var(--before-words) calc(var(--before-button) + var(--button-width) + var(--after-button));
  text-indent: 0.5em;
  visibility: hidden;
}

.report {
  position: absolute;
  inset: 0;
  display: flex;
  gap: var(--before-button);
  align-items: safe center;
  overflow-y: auto;
  padding: 0 var(--after-button) 0 var(--before-words);
  border-radius: 8px;
  background: #0005;
  transition: background-color 0.4s, box-shadow 0.4s;
}

.report p { flex: 1 }
.report b { color: var(--brass) }
.report.passed { background: #54400f; box-shadow: 0 0 0 1px var(--brass), 0 0 28px #e0b25c77 }
.report.passed b { font: 600 1.15rem / 1 var(--font-heading); color: #ffe7ab }

@media (max-width: 52rem) {
  .slot { --button-width: 9.2rem; --before-words: 0.6rem; --before-button: 0.4rem; font-size: 0.82rem }
  .slot::before { padding-block: 0.1rem }
  .report.passed b { font-size: 0.95rem }
  .report button { padding-inline: 0.5rem; font-size: 0.78rem }
}

/* On a phone the button takes two lines, so that the report needs only three. */
@media (max-width: 30rem) {
  .slot { --button-width: 5rem; --before-button: 0.2rem; --after-button: 0.2rem }

  .report :is(button, .button) {
    flex: none;
    width: var(--button-width);
    padding: 0 0.25rem;
    font-size: 0.78rem;
    line-height: 1.15;
    text-align: center;
    white-space: normal;
  }

  .report :global(svg) { display: none }
}
