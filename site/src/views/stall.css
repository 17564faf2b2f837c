.stall { display: grid; grid-template-columns: minmax(0, 1fr); gap: 0.9rem; }
.floor { display: grid; grid-template-columns: minmax(0, 1fr); align-items: start; gap: 0.9rem; }
.panel { margin: 0; padding: 0; }
.floor > :global(.promises) { grid-column: 1 / -1; }

/* The chalk bar sticks within its parent, which here has to take in the counter too. */
@media (width < 50rem) {
  .floor { display: flex; flex-direction: column; align-items: stretch; }
  .workbench { display: contents; }
}

@media (width >= 50rem) {
  .floor { grid-template-columns: minmax(0, 1fr) minmax(0, 1.1fr); }
}

@media (width >= 74rem) {
  .floor { grid-template-columns: minmax(0, 1fr) minmax(0, 1.1fr) minmax(0, 0.55fr); grid-template-rows: auto 1fr; }
  .floor > :global(.promises) { grid-area: 1 / 3; }
  .panel, .workbench, .floor > :global(.closing) { grid-row: span 2; }
}
