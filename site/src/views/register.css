section { max-width: 56rem; margin: 0 auto; }
h2 { margin: 0; font-size: 1.5rem; }
