.controls { grid-area: controls; display: grid; grid-template-columns: subgrid; align-items: center }

.buttons { display: grid; grid-template-columns: 1fr 1fr; gap: 0.5rem }
.buttons button { height: 2.75rem; padding-inline: 0.4rem; font-weight: 600 }

@media (max-width: 52rem) {
  .controls {
    position: sticky;
    bottom: 0;
    z-index: 1;
    gap: 0.2rem;
    padding: 0.2rem 0;
    background: #301b10;
  }

  .buttons { order: 1 }
}
