a[data-award="passed"] { color: var(--ink); background: #c5ccd2; font-weight: 650 }
a[data-award="star"] { color: var(--ink); background: var(--brass); font-weight: 650 }

a > :global(svg) {
  position: absolute;
  top: -7px;
  right: -6px;
  width: 17px;
  height: 17px;
  fill: #fff3cf;
  stroke: var(--night);
}

@media (forced-colors: active) {
  a[data-award="passed"], a[data-award="star"] { color: Canvas; background: LinkText }
  a > :global(svg) { fill: CanvasText }
}
