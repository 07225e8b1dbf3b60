/* Sound doesn't go below the ground. */
.wavefront {
  position: absolute;
  inset: 0;
  width: 100%;
  clip-path: inset(0 0 6.6%);
  pointer-events: none;
  will-change: transform;
}

.ring { fill: none; stroke: var(--post); opacity: 0.85 }
.probe { fill: none; stroke: var(--post); stroke-width: 1.5; stroke-dasharray: 5 5 }

.band { fill: none; stroke: #fff; stroke-width: 18 }
.sounding { filter: drop-shadow(0 0 4px #fff) drop-shadow(0 0 9px var(--post)) }
.core { fill: none; stroke: #fff; stroke-width: 9; stroke-linecap: round }
