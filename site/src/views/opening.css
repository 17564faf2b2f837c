.opening {
  display: flex;
  flex-wrap: wrap-reverse;
  place-content: center;
  align-items: center;
  gap: 0 2rem;
  min-height: 100dvh;
  padding: 1.25rem;
  background: radial-gradient(circle at 70% 40%, #5c4229, var(--bench) 60%);
  color: var(--chalk);
}
.words { display: grid; flex: 0 1 29rem; justify-items: start; gap: 1.1rem; }
.drum { flex: 0 1 min(40rem, max(44vw, 16rem)); }
.drum :global(svg) { display: block; width: 100%; }
.eyebrow { color: #e9b949; font-size: 0.85rem; }
h1 { margin: 0; font-size: clamp(2.3rem, 6.5vw, 5rem); line-height: 0.98; }
.story { margin: 0; color: #eadfcd; font-size: clamp(1.05rem, 2vw, 1.25rem); }
.crowd { display: grid; grid-template-columns: repeat(9, 1fr); width: 100%; border-bottom: 2px solid #6b5843; }
button { padding: 0.8rem 1.4rem; font-size: 1.1rem; }
