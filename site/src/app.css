.page { max-width: 88rem; margin: 0 auto; padding: 0 clamp(0.5rem, 2vw, 1.25rem) 1.5rem; }
header { display: flex; flex-wrap: wrap; align-items: center; justify-content: space-between; gap: 0 1rem; padding: 0.5rem 0; }
h1 { margin: 0; font-size: clamp(1.15rem, 3vw, 1.5rem); }
.tools { display: flex; }
main { padding: 0; }
