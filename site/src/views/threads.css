.threads { display: block; width: 100%; background: var(--bench); }
.labels { fill: var(--bench-muted); font-size: 12px; }
.labels path { stroke: #ffffff10; }
.lanes { font-size: 13px; font-weight: 600; }
.all, .followed { fill: none; stroke-width: 1.7; }
.all { opacity: 0.9; transition: opacity 0.3s; }
.dimmed { opacity: 0.2; }
.alone { stroke-width: 3.5; filter: brightness(1.35); }
.spent { stroke: var(--waste); }
.all .spent { stroke-width: 0.8; opacity: 0.5; }
.drum { fill: none; stroke: #d9cfc0; stroke-width: 2.5; stroke-linecap: round; }
.band { cursor: pointer; outline: none; }
.band rect { fill: transparent; }
.band:hover rect, .band:focus-visible rect { fill: #ffffff14; stroke: #fff8; }
.band[aria-pressed="true"] rect { stroke: var(--chalk); stroke-width: 1.5; }
.band text { fill: var(--chalk); stroke: var(--bench); stroke-width: 3; paint-order: stroke; font-size: 11px; }
