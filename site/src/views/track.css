.track {
  grid-area: track;
  position: relative;
  isolation: isolate;
  overflow: clip;
  height: 8.75rem;
  border-radius: 8px;
  background: #170d07;
  box-shadow: inset 0 2px 14px #000, 0 1px 0 #ffffff1f;
  --above: 26px;
  --below: 30px;
}

.ribbon { position: absolute; inset: var(--above) 0 var(--below) }

.pegs {
  position: absolute;
  inset: 0 auto 0 0;
  display: grid;
  grid-auto-flow: column;
  grid-auto-columns: minmax(0, 1fr);
}

.peg { position: relative; min-width: 0; padding: 0; border-radius: 6px; cursor: pointer; outline-offset: -2px }
.peg.loose { cursor: grab; touch-action: none }
.peg > * { position: absolute; left: 50%; translate: -50% 0; pointer-events: none }

.stud {
  bottom: 6px;
  display: grid;
  place-items: center;
  width: 14px;
  height: 14px;
  border-radius: 50%;
  color: var(--ink);
  background: radial-gradient(circle at 35% 30%, #ffe7ab, var(--brass) 40%, var(--brass-dark));
}

.stud:has(*) { bottom: 4px; width: 18px; height: 18px }
.stud > :global(svg) { width: 11px; height: 11px; stroke-width: 3 }

/* An empty peg shows the part that a click would put there. */
.offer {
  inset-block: 14px 24px;
  display: grid;
  place-items: center;
  width: min(80%, 44px);
  padding: 3px;
  border: 1.5px dashed var(--brass);
  border-radius: 6px;
  background: #10272ad9;
  opacity: 0;
  transition: opacity 0.12s;
}

.peg:focus-visible .offer { opacity: 1 }

@media (hover: hover) {
  .peg:hover .offer { opacity: 1 }
}

/* A comb is a colored spine, with a steel tooth over each line of the strip. */
.comb {
  inset-block: 18px 23px;
  width: 8px;
  margin-left: 4px;
  border-radius: 3px;
  background: linear-gradient(90deg, #fff8, #0000 40%, #0005), var(--comb);
  box-shadow: 2px 1px 4px #000a;
}

.comb::before {
  content: "";
  position: absolute;
  inset: 11.5px 100% 10.5px auto;
  width: clamp(7px, 1.4vw, 18px);
  background: linear-gradient(#0000 20%, #dde4ea 20%, #58646f 55%, #2c343b 80%, #0000 80%) 0 0 / 100% calc(100% / 11);
}

.lamp {
  position: absolute;
  top: -13px;
  left: -4px;
  width: 16px;
  height: 16px;
  border-radius: 50%;
  background: radial-gradient(circle at 35% 30%, #fffd, #0000 55%), var(--comb);
}

.wrong .lamp {
  border-radius: 2px;
  rotate: 45deg;
  background-color: var(--wrong);
  box-shadow: 0 0 12px 4px #ff5d55aa;
}

.ringing .comb { box-shadow: 0 0 16px 5px var(--comb) }
.ringing .lamp { scale: 1.25 }

.lit .lamp { outline: 2px solid #fff; outline-offset: 1.5px }
.lit .comb { box-shadow: 0 0 0 2px #fff, 0 0 10px 3px var(--comb) }

.guide {
  top: calc(50% - 17px);
  width: 11px;
  height: 30px;
  border: 3px solid var(--brass);
  border-radius: 50%;
  box-shadow: 1px 1px 3px #000a;
}

/* Holes pass over the combs, where they can be seen, but through the drum. */
.drum {
  z-index: 2;
  inset-block: 16px 23px;
  display: grid;
  place-items: center;
  width: min(76%, 38px);
  padding: 2px;
  border-block: 5px solid var(--brass-dark);
  border-radius: 6px;
  background: linear-gradient(90deg, var(--brass-dark), #ffe7ab 35%, var(--brass) 60%, #6b4a1a);
  box-shadow: 2px 1px 6px #000b;
  --arrows: var(--ink);
}

@media (max-width: 52rem) {
  .track { height: 6.25rem }
  .comb { width: 6px; margin-left: 3px }
  .lamp { top: -10px; left: -3px; width: 12px; height: 12px }
  .stud { width: 11px; height: 11px }
}

/* The track is a picture on a background of its own, so it keeps its colors in any theme. */
@media (forced-colors: active) {
  .track { forced-color-adjust: none; color: var(--cream); box-shadow: 0 0 0 1px CanvasText }
  .peg { border: 0 }
  .wrong .lamp { background: var(--wrong); box-shadow: 0 0 0 1.5px #fff }
}
