.strip { grid-area: strip; --name-width: 2.25rem }

.steps, .line { display: grid; grid-template-columns: repeat(8, 1fr) }

.steps {
  height: 1.5rem;
  padding: 0 0.5rem 0 var(--name-width);
  align-items: center;
  text-align: center;
  font-size: 0.72rem;
  color: var(--dim);
}

.paper {
  position: relative;
  display: grid;
  grid-template-rows: repeat(11, 1fr);
  height: var(--lines-height);
  box-sizing: content-box;
  padding: 6px 0.5rem 6px 0;
  background: linear-gradient(#b5533c 4px, var(--paper) 4px, #ecdcb8);
  clip-path: polygon(0 18px, 12px 0, 100% 0, 100% 100%, 12px 100%, 0 calc(100% - 18px));
  --shade: #33261a38;
  --faint-shade: #33261a1c;
}

.invitation {
  position: absolute;
  inset: 1.1rem 0 auto 2rem;
  width: fit-content;
  margin: auto;
  padding: 0 0.5rem;
  font: italic 1.05rem var(--font-heading);
  color: #8f3521;
  background: var(--paper);
  pointer-events: none;
}

.line { position: relative; padding-left: var(--name-width); --rule: var(--shade) }
.line.middle { --rule: #b5533c99 }

.name {
  position: absolute;
  left: 0.7rem;
  top: 50%;
  translate: 0 -50%;
  font-size: 0.7rem;
  color: var(--ink);
}

.spot {
  display: grid;
  place-items: center;
  min-height: 0;
  padding: 0;
  border-radius: 0;
  cursor: pointer;
  outline-color: var(--ink);
  outline-offset: -2px;
  touch-action: manipulation;
  background:
    linear-gradient(var(--rule), var(--rule)) center / 100% 1px no-repeat,
    linear-gradient(var(--faint-shade), var(--faint-shade)) center / 1px 100% no-repeat;
}

.spot::after {
  content: "";
  width: calc(var(--lines-height) / 17);
  aspect-ratio: 1;
  border-radius: 50%;
  transition: box-shadow 0.15s, background-color 0.15s;
}

@media (hover: hover) {
  .spot:hover::after { background: var(--shade) }
}

.spot[aria-pressed="true"]::after {
  background: #1d120b;
  box-shadow: inset 0 2px 3px #000, 0 1px 0 #fff;
}

.spot.ringing::after { background: #f5b524; box-shadow: 0 0 0 2px var(--ink), 0 0 12px 6px #f5b524 }

.spot.wrong::after {
  background: #7d120d;
  box-shadow: 0 0 0 3px var(--wrong), 0 0 10px 3px #ff5d5588;
}

.spot.wrong.ringing::after { background: var(--wrong); box-shadow: 0 0 14px 8px var(--wrong) }

.spot.lit::after { outline: 2.5px solid var(--ink); outline-offset: 3px }

/* The tally may wrap as it grows, and mustn't move the page. */
footer { display: flex; align-items: center; height: 2.75rem; line-height: 1.15 }
h3 { font-size: 1rem; color: var(--brass) }
.tally { margin: 0 auto 0 0.75rem; font-variant-numeric: tabular-nums }

@media (max-width: 52rem) {
  .strip { --lines-height: 275px }
  .steps { height: 1.1rem }
}

@media (forced-colors: active) {
  .paper {
    forced-color-adjust: none;
    background: Canvas;
    box-shadow: inset 0 0 0 1px CanvasText;
    clip-path: none;
    --ink: CanvasText;
    --shade: var(--half-ink);
    --faint-shade: var(--half-ink);
  }

  .invitation { color: CanvasText; background: Canvas }
  .line.middle { --rule: CanvasText }
  .spot { border: 0 }
  .spot[aria-pressed="true"]::after { background: CanvasText; box-shadow: none }

  /* A wrong hole is a red diamond, like its notes. */
  .spot.wrong::after { border-radius: 2px; rotate: 45deg; background: var(--wrong); box-shadow: 0 0 0 1.5px CanvasText }
  .spot.ringing::after { box-shadow: 0 0 0 2px Canvas, 0 0 0 6px Highlight }
}
