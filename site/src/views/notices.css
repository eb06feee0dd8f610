/* A notice may show a link, and a name can put a long word in that. */
.notices { --toasts-inset: 4rem 1rem auto auto; overflow-wrap: anywhere }

/*
  These are the kinds that notices.stet gives to copying's notices, which have to keep clear of the
  Name field (intro.css) and of "Copy as a puzzle" (controls.css). On a wide screen those are at the
  right, and on a narrow one they're at the top and the bottom. Any other success or warning in the
  workshop moves the notices too. test/copying.mjs checks that nothing is covered.
*/
.notices.beside-name-field:has(:global([data-kind="success"]), :global([data-kind="warning"])) {
  --toasts-inset: 4rem 0 auto;
  margin-inline: auto;
  overflow-y: auto;

  @media (max-width: 52rem) {
    --toasts-inset: 7.5rem 0 auto;
    max-height: max(100dvh - 15rem, 4.5rem) !important;
  }
}
