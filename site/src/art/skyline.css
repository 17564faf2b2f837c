svg { position: absolute; inset: 0; z-index: -1; width: 100%; height: 100%; }
.tower { transition: transform 1.4s ease-out; }
.tower.unbuilt { transform: translateY(130px); }
.train { animation: arrive 6s ease-out; }

@keyframes arrive {
  from { transform: translateX(-680px); }
}
