.outlines { position: absolute; width: 0; height: 0; }
.picture { display: block; width: 100%; stroke-linecap: round; stroke-linejoin: round; }
.flames { fill: #f2992e; stroke: #fbd45c; stroke-width: 1.5; animation: appear 0.6s; }
.wires { fill: none; stroke: #7d756c; stroke-width: 3; }
.faint { opacity: 0.35; }
.slot { fill: #8a7a6614; stroke: #8a7a6655; stroke-width: 0.6; }
.slot.hard { fill: #d9622b3d; }
.plate { animation: appear 0.3s; }
.plate rect { stroke: #0005; stroke-width: 0.6; }
.sheen { fill: #ffffff18; }
.rivets { stroke: #fff9; stroke-width: 1.4; stroke-dasharray: 0 6; }
.hole { fill: #1c120c; stroke: #c4622a; stroke-width: 1.5; }
.creases { fill: none; stroke: light-dark(#2b1d1488, #000a); stroke-width: 1.5; }
.outline { fill: none; stroke: light-dark(#3a2c22, #a39583); stroke-width: 1.8; }
.openings { fill: #2b211a; stroke: #7d756c; stroke-width: 0.8; }

@keyframes appear {
  from { opacity: 0; }
}
