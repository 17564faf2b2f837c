.homes { display: grid; grid-template-columns: repeat(auto-fill, minmax(min(100%, 23rem), 1fr)); gap: 0.9rem; }
header { display: flex; align-items: center; gap: 0.8rem; }
header :global(.portrait) { flex: none; width: 4rem; border-radius: 50%; background: #e3cfa4; }
hgroup { display: grid; gap: 0; }
h2 { margin: 0; font-size: 1.5rem; }
h3 { margin: 0; font-size: 1.02rem; }
.badge { font-family: var(--font-sans); }
.chapter { display: grid; grid-template-columns: 4.5rem minmax(0, 1fr); align-items: start; gap: 0.7rem; margin-top: 0.8rem; padding-top: 0.8rem; border-top: 1px solid var(--rule); }
.chapter p { margin: 0.25rem 0 0; }
.story { font-size: 0.98rem; line-height: 1.3; }
.events, .years-lost { font-size: 0.8rem; }
.years { display: flex; flex-wrap: wrap; gap: 0.2rem; margin: 0.45rem 0 0; padding: 0; list-style: none; font-size: 0.72rem; font-variant-numeric: tabular-nums; }
.years li { position: relative; margin: 0; padding: 0 0.25rem; border: 1px solid var(--muted-foreground); border-radius: 3px; }
.years .to-come { border-style: dotted; color: var(--muted-foreground); }
.years .lost { border-color: currentColor; color: light-dark(#a8321b, #ff9d80); }
.lost::before { content: "× " / ""; font-weight: 700; }
details { margin: 0.25rem 0 0; padding: 0; border: 0; }
summary { width: fit-content; padding: 0; color: var(--primary-text); font-size: 0.8rem; }
details .story { padding-left: 0.6rem; border-left: 2px solid var(--rule); }
