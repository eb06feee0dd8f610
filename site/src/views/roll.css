.roll { grid-area: roll; container-type: inline-size }

.beats {
  display: grid;
  grid-auto-flow: column;
  grid-auto-columns: minmax(0, 1fr);
  height: 1.5rem;
  align-items: center;
  text-align: center;
  font-size: 0.72rem;
  color: var(--dim);
}

.felt {
  position: relative;
  isolation: isolate;
  overflow: clip;
  padding: 6px 0;
  border-radius: 8px;
  background: var(--felt);
  box-shadow: inset 0 2px 14px #000c, 0 1px 0 #ffffff1f;
}

.notes { position: relative; height: var(--lines-height); --size: clamp(15px, 3.4cqw, var(--lines-height) / 13) }
svg { position: absolute; width: 100%; height: 100% }

.rule { stroke: #ffffff1a }
.rule.faint { stroke: #ffffff0b }
.rule.middle { stroke: #d9795e77 }
.thread { stroke: #f3ead877; stroke-width: 2 }
.thread.second { stroke-dasharray: 1 6; stroke-linecap: round; stroke-width: 2.5; stroke: #f3ead8aa }

.note {
  position: absolute;
  display: grid;
  place-items: center;
  width: var(--size);
  height: var(--size);
  translate: -50% -50%;
  border-radius: 50%;
  font-size: calc(var(--size) * 0.52);
  font-weight: 650;
  line-height: 1;
  cursor: default;
  user-select: none;
  transition: scale 0.5s, box-shadow 0.5s;
}

.wanted { background: var(--felt); box-shadow: 0 0 0 2px var(--cream); --glow: var(--cream) }
.played { color: #1d120b; background: var(--comb); animation: appear 0.2s; --glow: var(--comb) }
.played.wrong { background: none; isolation: isolate; --glow: var(--wrong) }

.played.wrong::before {
  content: "";
  position: absolute;
  inset: 6%;
  z-index: -1;
  border-radius: 2px;
  rotate: 45deg;
  background: var(--wrong);
  box-shadow: 0 0 10px #ff5d55aa;
}

.note.ringing { scale: 1.35; box-shadow: 0 0 0 2px var(--glow), 0 0 20px 7px var(--glow); transition-duration: 0.04s }

.note.lit { z-index: 1; outline: 2px solid #fff; outline-offset: 4px }

.foreseen {
  outline: 2px dashed var(--comb);
  outline-offset: 3px;
  background: color-mix(in srgb, var(--comb) 35%, #0000);
  pointer-events: none;
}

.playhead { position: absolute; inset-block: -6px; width: 2px; translate: -50%; background: var(--brass) }

.passed .played { box-shadow: 0 0 14px 3px var(--glow) }
.passed .thread { stroke: var(--brass) }

.felt.passed::after {
  content: "";
  position: absolute;
  inset: 0;
  translate: 100%;
  background: linear-gradient(105deg, #0000 30%, #ffe7ab55 50%, #0000 70%);
  animation: gleam 1.4s ease-in-out;
  pointer-events: none;
}

@keyframes gleam { from { translate: -100% } }
@keyframes appear { from { scale: 0 } }

footer { display: flex; justify-content: space-between; align-items: center; min-height: 2.75rem }
h3 { font-size: 1rem; color: var(--brass) }

.legend { display: flex; gap: 1rem; margin: 0; padding: 0; list-style: none; font-size: 0.8rem; color: var(--dim) }
.legend li { display: flex; gap: 0.4rem; align-items: center; margin: 0 }
.legend i { width: 10px; height: 10px; border-radius: 50% }
.legend .ring { box-shadow: 0 0 0 1.5px var(--cream) }
.legend .dot { background: var(--comb) }
.legend .diamond { border-radius: 0; rotate: 45deg; background: var(--wrong) }

@media (max-width: 52rem) {
  .roll { --lines-height: 165px }
  .beats { height: 1.1rem; font-size: 0.62rem }
  footer { min-height: 1.4rem }
  h3 { font-size: 0.9rem }
}

/* The three kinds of note differ in shape: a ring, a disc and a red diamond. */
@media (forced-colors: active) {
  .felt, .legend i { forced-color-adjust: none; --cream: CanvasText }
  .felt { color: CanvasText; box-shadow: inset 0 0 0 1px; --felt: Canvas; --brass: CanvasText }
  .note, .legend .dot { --comb: CanvasText }
  .played:not(.wrong) { color: Canvas }
  .played.wrong::before, .legend .diamond { box-shadow: 0 0 0 1.5px CanvasText }
  .note.lit { outline-color: CanvasText }
  .rule { stroke: var(--half-ink); shape-rendering: crispEdges }
  .rule.faint { stroke: var(--half-ink); stroke-dasharray: 1 3 }
  .rule.middle, .thread, .thread.second { stroke: CanvasText }
}
