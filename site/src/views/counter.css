.counter { display: grid; gap: 0.75rem; }
hgroup { display: grid; gap: 0; }
h3 { margin: 0; font-size: 1.5rem; outline: none; }
p { margin: 0; }
.speech { padding-left: 0.8rem; border-left: 3px solid var(--primary); font-size: 1.12rem; }
.work { display: grid; grid-template-columns: minmax(0, 1fr) minmax(0, 1.15fr); align-items: center; gap: 1rem; min-height: 9.5rem; }
.facts { display: grid; gap: 0.35rem; font-size: 0.88rem; line-height: 1.35; }
.count { font-size: 1rem; font-weight: 700; }
footer, .chalking { display: flex; flex-wrap: wrap; gap: 0.5rem; }
footer { padding-top: 0.75rem; border-top: 1px solid var(--rule); }
.chalking { width: 100%; }
.end { margin-left: auto; }
.promising { display: flex; align-items: center; gap: 0.7rem; font-size: 0.88rem; line-height: 1.35; }
.promising button { flex: none; }
.offer { display: flex; flex-wrap: wrap; align-items: center; gap: 0.4rem 0.9rem; padding-top: 0.75rem; border-top: 1px solid var(--rule); }
.offer button { min-width: 12.5rem; }
.offer .facts { flex: 1 1 11rem; gap: 0.15rem; }
.why-not { font-size: 0.88rem; font-weight: 600; }
.chalk-bar { display: none; }

@media (width < 50rem), (height < 30rem) {
  .chalk-bar {
    position: sticky;
    bottom: 0;
    display: flex;
    align-items: center;
    justify-content: space-between;
    gap: 0.6rem;
    min-height: 4.4rem;
    padding: 0.4rem 0.8rem;
    box-shadow: 0 -2px 10px #0003;
    font-size: 0.88rem;
    line-height: 1.3;
  }
  .job { flex: none; }
  footer .job { display: none; }
}
