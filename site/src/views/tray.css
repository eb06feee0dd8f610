.tray { grid-area: tray; display: grid; gap: 0.4rem; grid-template-rows: 1fr auto }
.wells { display: grid; grid-template-columns: repeat(3, minmax(0, 1fr)); gap: 0.5rem }
p { font-size: 0.8rem; text-align: center; color: var(--dim) }

.well {
  position: relative;
  display: grid;
  gap: 0.1rem;
  place-content: center;
  justify-items: center;
  padding: 0.5rem 0;
  border-radius: 8px;
  color: var(--cream);
  background: var(--felt);
  box-shadow: inset 0 2px 10px #000c, 0 1px 0 #ffffff1f;
  cursor: grab;
  touch-action: none;
}

.well[aria-pressed="true"] { background: #1a3d41; box-shadow: 0 0 0 2px var(--brass) }
.well:disabled { opacity: 1; cursor: default }
.well:disabled > * { opacity: 0.35 }

b { font-size: 0.85rem; font-weight: 600 }
b::first-letter { text-transform: uppercase }
small { font-size: 0.7rem; color: var(--dim) }

.spare {
  position: absolute;
  top: 5px;
  right: 5px;
  width: 1.15rem;
  border-radius: 50%;
  font-size: 0.72rem;
  font-weight: 700;
  line-height: 1.15rem;
  text-align: center;
  color: var(--ink);
  background: var(--brass);
}

.carried {
  position: fixed;
  z-index: 2;
  padding: 0.5rem;
  border-radius: 8px;
  translate: -50% -50%;
  background: var(--felt);
  box-shadow: 0 0 0 2px var(--brass), 0 6px 16px #000a;
  pointer-events: none;
}

.emblem { width: 44px; max-width: 100%; margin-bottom: 0.2rem; stroke-linecap: round; stroke-linejoin: round }
.teeth { stroke: #dfe5ea; stroke-width: 3 }
.spine { fill: var(--brass) }
.face { fill: var(--paper) }
.back { fill: var(--paper-back) }
.edge { fill: none; stroke: #b5533c; stroke-width: 2 }
.arrows { fill: none; stroke: var(--arrows, var(--brass)); stroke-width: 3 }

@media (max-width: 52rem) {
  .tray { gap: 0.2rem; margin-bottom: 0.2rem }
  .tray.unused { display: none }
  p { font-size: 0.75rem; line-height: 1.25 }

  .well { grid-template-columns: auto auto; gap: 0 0.3rem; align-items: center; min-height: 2.75rem; padding: 0; line-height: 1.25 }
  .well .emblem { width: 20px; margin: 0 }
  .well small { grid-column: span 2 }
  b { font-size: 0.8rem }
  .spare { top: -7px; right: -5px }
}

/*
  The look stops forcing a button's colors only while it's pressed, and Chromium doesn't repaint the
  words when that changes. So a well always sets its own.
*/
@media (forced-colors: active) {
  .well, .carried { forced-color-adjust: none; color: ButtonText; background: ButtonFace; outline-color: CanvasText }
  .well { box-shadow: none }
  .well[aria-pressed="true"] { color: HighlightText; background: Highlight; box-shadow: 0 0 0 2px CanvasText }
  .well:disabled { color: GrayText; background: ButtonFace }
  .well:disabled > * { opacity: 1 }
  small { color: inherit }
  .spare { color: CanvasText; background: Canvas; box-shadow: 0 0 0 1px }
  .teeth, .face, .back { stroke: currentColor }
  .spine { fill: currentColor }
  .arrows { stroke: var(--arrows, currentColor) }
}
