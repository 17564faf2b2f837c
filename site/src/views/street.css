.street { position: relative; isolation: isolate; overflow: hidden; min-height: 11.5rem; border-radius: 12px; }
header { display: flex; align-items: start; justify-content: space-between; gap: 0.5rem; padding: 0.6rem 1rem 0; }
hgroup { display: flex; flex-flow: row wrap; align-items: baseline; gap: 0 0.8rem; }
h2 { margin: 0; color: #33231a; font-size: 2.6rem; line-height: 1.1; outline: none; }
hgroup p { margin: 0; padding: 0 0.4rem; border-radius: 4px; background: #f3d9a4d9; color: #4c382a; font-size: 0.9rem; }

.queue { align-items: end; justify-content: safe center; gap: 0.35rem; overflow-x: auto; margin: 0; padding: 0.6rem 1rem 0.5rem; border: 0; box-shadow: none; }
.queue :global([role="tab"]) {
  display: grid;
  flex: none;
  justify-items: center;
  gap: 0;
  height: auto;
  padding: 0;
  border: 0;
  background: none;
  box-shadow: none;
}
.queue :global(.portrait) { width: 4.8rem; height: 5rem; transform-origin: bottom; transition: scale 0.2s; animation: walk-up 0.7s ease-out; }
.queue :global([role="tab"]:hover .portrait), .queue :global([aria-selected="true"] .portrait) { scale: 1.14; }
.figure { display: grid; }

/* The figure belongs to the first of its two tabs, and stands over the join between them. */
.with-two-tags { position: relative; left: calc(50% + 0.05rem); }
.queue :global([role="tab"]):has(.with-two-tags) { margin-right: -0.25rem; }
.queue :global([role="tab"]):has(.with-two-tags) .caller { border-radius: 6px 0 0 6px; }
.queue :global([role="tab"]):not(:has(.figure)) .caller { border-radius: 0 6px 6px 0; }
.queue :global([role="tab"]:has(+ [aria-selected="true"])) .with-two-tags :global(.portrait) { scale: 1.14; }

.farewell { position: absolute; inset: auto 0 0; display: grid; grid-auto-columns: minmax(0, 5.5rem); grid-auto-flow: column; justify-content: center; }

.caller { display: grid; min-width: 6.2rem; padding: 0.25rem 0.5rem; border-radius: 6px; background: #1e1814; color: var(--chalk); line-height: 1.2; }
.caller small { color: inherit; font-size: 0.76rem; font-weight: 400; }
.caller.done { color: #a9cfae; }
:global([aria-selected="true"]) .caller { background: var(--chalk); color: #33231a; }

@keyframes walk-up {
  from { opacity: 0; translate: 2rem 0; }
}
