svg { position: absolute; inset: 0; width: 100%; height: 100%; overflow: visible }

.face { fill: var(--paper) }
.back { fill: var(--paper-back) }
polyline { fill: none; vector-effect: non-scaling-stroke }
.rule { stroke: #33261a22 }
.high-edge { stroke: #b5533c; stroke-width: 3.5 }

.arrow {
  position: absolute;
  top: 50%;
  width: 8px;
  height: 8px;
  border: solid #33261a66;
  border-width: 2px 2px 0 0;
  translate: -70% -50%;
  rotate: 45deg;
}

.arrow.backward { translate: -30% -50%; rotate: 225deg; border-color: #a5371fcc }

.hole {
  position: absolute;
  z-index: 1;
  width: clamp(7px, 1vw, 11px);
  aspect-ratio: 1;
  border-radius: 50%;
  translate: -50% -50%;
  background: #170d07;
  box-shadow: 0 0 0 1px #fff9;
  pointer-events: none;
}

.hole.wrong { background: #7d120d; box-shadow: 0 0 0 2px var(--wrong) }
