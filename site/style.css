@import "stet/look";

@palette { color: #e0b25c; gray: warm }

:root {
  --font-heading: "Iowan Old Style", "Palatino Linotype", Palatino, Georgia, serif;
  --night: #121a1c;
  --felt: #10272a;
  --brass: #e0b25c;
  --brass-dark: #8a6428;
  --paper: #f4e9cf;
  --paper-back: #a9c6d6;
  --ink: #33261a;
  --cream: #f3ead8;
  --dim: #b9ad98;
  --wrong: #ff5d55;

  /* The strip and the duet share a height, so that their lines run straight across. */
  --lines-height: clamp(220px, 100dvh - 460px, 374px);
}

body {
  min-height: 100dvh;
  color: var(--cream);
  background: radial-gradient(ellipse at 50% 30%, #223134, var(--night) 75%) var(--night);
}

h1, h2, h3, p { margin: 0 }
h1, h2, h3 { font-family: var(--font-heading) }

/* An entry in the top row, or in one of the cabinet's drawers. */
.entry {
  position: relative;
  display: grid;
  flex: none;
  place-items: center;
  width: var(--entry-size, 2rem);
  height: var(--entry-size, 2rem);
  border: 1px solid #e0b25c55;
  border-radius: 50%;
  font-size: 0.85rem;
  color: var(--cream);
  text-decoration: none;
  cursor: pointer;
}

.entry:hover { border-color: var(--brass) }
.entry[aria-current] { box-shadow: 0 0 0 2px var(--night), 0 0 0 3.5px var(--cream) }

/* A comb and its notes share a color. */
.comb-0 { --comb: #f5c451 }
.comb-1 { --comb: #5fd6c8 }
.comb-2 { --comb: #c0a8ff }
.comb-3 { --comb: #a6dc6e }

/* On a narrow screen the controls stick to the bottom, and the focus has to stay clear of them. */
@media (max-width: 52rem) {
  button:not(.controls *), a:not(.controls *) { scroll-margin-bottom: 10.5rem }
}

/*
  A high-contrast theme drops every background and shadow, and leaves an SVG's colors alone. So
  whatever is drawn with those opts out, and is drawn again in the theme's own colors.
*/
@media (forced-colors: active) {
  :root { --half-ink: color-mix(in srgb, CanvasText 50%, Canvas) }

  .entry {
    forced-color-adjust: none;
    border-color: LinkText;
    outline-color: CanvasText;
    background: Canvas;
    --cream: LinkText;
    --brass: CanvasText;
    --night: Canvas;
  }
}

@media (prefers-reduced-motion: reduce) {
  * { animation: none !important; transition: none !important }
}
