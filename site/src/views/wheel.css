.housing {
  position: absolute;
  z-index: 2;
  inset: 0 0 0 auto;
  display: grid;
  place-content: center;
  justify-items: center;
  grid-template-columns: 100%;
  width: min(8.5rem, 23%);
  border-left: 5px solid var(--brass-dark);
  border-radius: 0 8px 8px 0;
  background: linear-gradient(90deg, #2a170c, #40261500), #2a170c;
  box-shadow: -8px 0 12px -3px #000b;
}

.wheel { width: 84%; cursor: grab; touch-action: none; user-select: none }
.wheel:active { cursor: grabbing }
small { font: italic 0.8rem var(--font-heading); color: var(--dim); user-select: none }

.cogs { fill: none; stroke: var(--brass); stroke-width: 7; stroke-dasharray: 1 1 }
.rim { fill: #170d07; stroke: var(--brass); stroke-width: 8 }
.spoke { fill: none; stroke: #b98a3c; stroke-width: 5 }
.arm { stroke: #dde4ea; stroke-width: 8; stroke-linecap: round }
.hub { fill: #ffe7ab; stroke: var(--brass-dark); stroke-width: 2 }
.knob { fill: #b5533c; stroke: #f3ead8; stroke-width: 2 }

/* The track is lower on a narrow screen, and the wheel has to fit it. */
@media (max-width: 52rem) {
  .wheel { max-width: 4.5rem }
}
