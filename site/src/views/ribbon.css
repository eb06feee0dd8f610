svg { position: absolute; inset: 0; width: 100%; height: 100%; overflow: visible }

.face { fill: var(--paper) }
.back { fill: var(--paper-back) }
polyline { fill: none; vector-effect: non-scaling-stroke }
.rule { stroke: #33261a22 }
.high-edge { stroke: #b5533c; stroke-width: 3.5 }

.arrow {
  position: absolute;
  top: 50%;
  width: 8px;
  height: 8px;
  border: solid #33261a66;
  border-width: 2px 2px 0 0;
  translate: -70% -50%;
  rotate: 45deg;
}

.arrow.backward { translate: -30% -50%; rotate: 225deg; border-color: #a5371fcc }
