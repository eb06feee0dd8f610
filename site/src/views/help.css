.help { width: min(42rem, 100vw - 2rem); max-width: none; line-height: 1.5; background: #1b2628 }
.help > * + * { margin-top: 0.8rem }
header { display: flex; gap: 1rem; justify-content: space-between; align-items: center }
h2 { font-size: 1.6rem; font-weight: 500 }
h3, b { color: var(--brass) }

ul { display: grid; gap: 0.5rem; padding: 0; list-style: none }
li { display: grid; grid-template-columns: 44px 1fr; gap: 1rem; align-items: center; margin: 0 }

.keys { columns: 16rem; column-gap: 2rem }
.keys :global(dl > *) { break-inside: avoid }
