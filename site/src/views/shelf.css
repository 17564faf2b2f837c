.shelf { display: flex; flex-wrap: wrap; align-items: start; gap: 0.25rem; }
p { width: 100%; }
button { display: grid; gap: 0; width: 3.2rem; padding: 0.1rem; }
small { font-size: 0.68rem; text-align: center; }
