.controls { grid-area: controls; display: grid; grid-template-columns: subgrid; align-items: center }

.buttons { display: grid; grid-template-columns: 1fr 1fr; gap: 0.5rem }
.buttons button { height: 2.75rem; padding-inline: 0.4rem; font-weight: 600 }
