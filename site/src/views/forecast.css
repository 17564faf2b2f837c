p { margin: 0; }
svg { width: 100%; max-width: 15rem; }
.covered { fill: #3d8a5f; }
.spare { fill: #3d8a5f55; }
.steady-only { fill: #d9a02b55; stroke: #b97f0d; }
.missed { fill: none; stroke: #c4452c; stroke-dasharray: 2 1; }
