.talk { display: grid; grid-column: 1 / -1; gap: 0.5rem; }
details { margin: 0; padding: 0 0 0.4rem; border: 0; border-bottom: 1px solid var(--rule); }
summary { padding: 0.2rem 0; }
.instructions { display: grid; gap: 0.6rem; margin: 0.5rem 0; padding-left: 1.2rem; font-size: 0.9rem; line-height: 1.4; }
.news { display: grid; gap: 0.9rem; overflow-y: auto; max-height: 29rem; margin: 0; padding: 0 0.3rem 2rem 0; list-style: none; mask-image: linear-gradient(to top, transparent, #000 2rem); }
h4 { display: flex; align-items: center; gap: 0.4rem; margin: 0 0 0.2rem; font: 700 0.8rem/1.25 var(--font-sans); }
h4 :global(.portrait) { flex: none; width: 1.9rem; border-radius: 50%; background: #e3cfa4; }
.story { margin: 0; font-size: 0.98rem; line-height: 1.3; }

@media (width >= 74rem) {
  .talk { grid-column: auto; }
}
