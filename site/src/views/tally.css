svg { display: block; width: 100%; border-radius: 4px; }
rect { fill: currentColor; transition: x 0.4s, width 0.4s; }
p { margin: 0.35rem 0 0; color: var(--bench-muted); font-size: 0.85rem; text-align: center; }
span { font-weight: 600; }
.stock { color: var(--chalk); }
.objects { color: #e9b949; }
.waste { color: #d08454; }
