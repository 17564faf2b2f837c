.lives, .side { display: grid; grid-template-columns: minmax(0, 1fr); align-items: start; gap: 0.9rem; }
.side { grid-template-columns: repeat(auto-fit, minmax(min(100%, 19rem), 1fr)); }
.chart { overflow: hidden; border-radius: 12px; }
.bench { padding: 0.6rem; }
.subject { display: grid; gap: 0.5rem; }
.subject > button { justify-self: start; }
h2 { margin: 0; font-size: 1.35rem; }
p, ol { margin: 0; }
ol { padding: 0; list-style: none; }
li { margin: 0; }
li button { display: grid; grid-template-columns: 2.4rem 1fr; align-items: center; gap: 0.5rem; width: 100%; padding: 0.1rem 0; font-size: 0.88rem; text-align: start; }
.lines { display: grid; grid-template-columns: 1fr auto; align-items: center; gap: 0 0.5rem; }
li small { text-align: end; }
li button:hover .lines span { text-decoration: underline; }
.portrayal { display: grid; grid-template-columns: 7rem 1fr; align-items: center; gap: 0.7rem; }

@media (width >= 68rem) {
  .lives { grid-template-columns: minmax(0, 1fr) 23rem; }
  .chart { position: sticky; top: 0.5rem; }
}
