.sheet { display: block; width: 100%; user-select: none; touch-action: pan-y pinch-zoom; }
.square { cursor: pointer; outline: none; }
.frame { fill: transparent; stroke-width: 2.5; }
.square:hover .frame { stroke: #fff6; }
.square[aria-pressed="true"] .frame { fill: #fff3; stroke: var(--chalk); stroke-dasharray: 22 2 9 1; }
.square:focus-visible .frame { stroke: #7fe3ff; stroke-width: 4; }
.margins text { fill: var(--bench-muted); font-size: 11px; text-anchor: middle; }
.margins circle { fill: #0004; stroke: #5d534a; stroke-width: 4; }
