.page { max-width: 88rem; margin: 0 auto; padding: 0 clamp(0.5rem, 2vw, 1.25rem) 1.5rem; }
header { display: flex; flex-wrap: wrap; align-items: center; justify-content: space-between; gap: 0 1rem; padding: 0.5rem 0; }
h1 { margin: 0; font-size: clamp(1.15rem, 3vw, 1.5rem); }
.tools { display: flex; }
main, .screen { margin: 0; padding: 0; }
.screens { margin: 0; border: 0; box-shadow: none; }

@media (width < 50rem) {
  .screens { order: 1; justify-content: space-between; width: 100%; }
}
