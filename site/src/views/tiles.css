.metal { fill: #fff; }
.metal.pale { fill: #1d1611; }
.metal text { font-size: 13px; text-anchor: middle; font-variant-numeric: tabular-nums; }
.counted text { font-size: 17px; }
.dim { opacity: 0.4; }
.plate { stroke: #0002; stroke-width: 0.6; }
.lent { opacity: 0.65; transition: opacity 0.3s; }
.lent.lit { opacity: 1; filter: brightness(1.3); }
.hole { fill: none; stroke: #ff8a5c; stroke-width: 3; stroke-linecap: round; }
.crumbs { fill: var(--waste); opacity: 0.8; }
.key { display: grid; grid-template-columns: repeat(auto-fill, minmax(9.5rem, 1fr)); gap: 0.3rem 0.5rem; margin: 0.4rem 0 0.2rem; padding: 0; color: var(--bench-muted); font-size: 0.75rem; line-height: 1.2; list-style: none; }
.key li { display: flex; align-items: center; gap: 0.4rem; margin: 0; }
.key svg { flex: none; width: 1.75rem; height: 1.75rem; }
