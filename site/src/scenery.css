.scenery, .scenery > svg { position: absolute; inset: 0; width: 100%; height: 100% }

.night { background: linear-gradient(#0a0d26 5%, #1b1f4b 50%, #43346b 76%, #a3607a 90%) }
.star { fill: #cfd6ff; opacity: 0.6 }
.far-hills { fill: #2d2753 }
.near-hills { fill: #1a1939 }
.land { fill: #0b0c1d }
.window { fill: #ffcf70 }

/* The cloud's filter is slow, so it has a layer of its own and is only painted once. */
.cloud { will-change: opacity }

.rain {
  position: absolute;
  inset: 55% 16% 7.5%;
  overflow: hidden;
  background: #161834e6;
  mask-image: linear-gradient(90deg, transparent, #000 9%, #000 91%, transparent);
}

.rain svg { position: absolute; bottom: 0; width: 100%; stroke: #9aa4e0; opacity: 0.2 }

.glimmer {
  position: absolute;
  inset: 16% 20% 36%;
  background: radial-gradient(closest-side, #a48bff66, transparent);
  opacity: 0;
}

@media (prefers-reduced-motion: no-preference) {
  .rain svg { animation: fall 1.1s linear infinite }
  .glimmer { animation: glimmer 9s ease-out infinite }
}

@keyframes fall { to { transform: translateY(50%) } }

@keyframes glimmer {
  0%, 10%, 30%, 100% { opacity: 0 }
  11% { opacity: 0.7 }
  14% { opacity: 0.2 }
  16% { opacity: 0.5 }
}
