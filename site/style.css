@import "stet/look";

@palette { color: #b2452c; gray: warm }

:root {
  --font-heading: "Iowan Old Style", "Palatino Linotype", Palatino, Georgia, "Liberation Serif", serif;
  --radius: 8px;
  --ground: light-dark(#efe5d2, #171310);
  --paper: light-dark(#fcf7ec, #262019);
  --rule: light-dark(#dccdb2, #433a30);
  --bench: #28211c;
  --bench-muted: #b9ab9a;
  --chalk: #fdf8ec;
  --waste: #9a5a34;
}

html, body { background: var(--ground); }
h1, h2, h3 { font-family: var(--font-heading); }

.bench { padding: 1rem clamp(0.4rem, 1.5vw, 1rem) 0.6rem; border-radius: 12px; background: var(--bench); color: var(--chalk); }
.paper { padding: 1.1rem 1.25rem; border: 1px solid var(--rule); border-radius: 12px; background: var(--paper); }
.story { font-family: var(--font-heading); font-size: 1.05rem; line-height: 1.4; }
.eyebrow {
  margin: 0;
  color: var(--muted-foreground);
  font: 600 0.72rem/1.5 var(--font-sans);
  letter-spacing: 0.07em;
  text-transform: uppercase;
}

/* Whatever has the focus is kept clear of the chalk bar. */
@media (width < 50rem), (height < 30rem) {
  html { scroll-padding-bottom: 6rem; }
}

/* A tip must never come between the pointer and the next square. */
[role="tooltip"] { pointer-events: none; }

@media (prefers-reduced-motion: reduce) {
  * { animation: none !important; transition: none !important; }
}
