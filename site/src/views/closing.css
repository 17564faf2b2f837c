h3 { margin: 0; font-size: 1.5rem; }
p { margin: 0; }
dl { display: flex; justify-content: space-between; gap: 0.8rem; margin: 0; padding: 0.7rem 0; border-block: 1px solid var(--rule); }
.totals { padding-top: 0; border-top: 0; }
dl div { display: grid; align-content: space-between; }
dt { color: var(--muted-foreground); font-size: 0.8rem; }
dd { margin: 0; color: var(--primary-text); font: 700 clamp(1.3rem, 5.5vw, 1.8rem)/1.2 var(--font-heading); white-space: nowrap; }
