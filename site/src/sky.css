/* A finger on the sky draws, so the sky always leaves some of the window to scroll by. */
.stage {
  position: relative;
  justify-self: center;
  width: min(100%, (100svh - 48px) * 4 / 3);
  overflow: hidden;
  border-radius: 14px;
  box-shadow: 0 0 0 1px var(--edge);
}

#sky {
  position: relative;
  display: block;
  width: 100%;
  cursor: crosshair;
  touch-action: none;
  user-select: none;
}

.cloud-points { stroke: #b4bcf0; stroke-width: 3.2; stroke-linecap: round; opacity: 0.5 }
.post-points { stroke: #b4bcf0; stroke-width: 2.6; stroke-linecap: round; opacity: 0.3 }
.scale path { fill: none; stroke: var(--faint) }
.scale text { fill: var(--faint); font-size: 16px }
.clue { text-anchor: end }
.faded { opacity: 0.4 }

.invitation { fill: #56d4f5; font-size: 18px; text-anchor: middle }
.pulse { fill: none; stroke: #56d4f5; stroke-width: 2 }

#sky:focus:not(:focus-visible) { outline: none }
#sky:focus-visible { border-radius: 14px; outline-offset: -2px }

/* On a phone the sky stays in sight while the traces scroll under it, and its words are larger. */
@media (width < 640px) and (height > 600px) {
  .stage { position: sticky; top: 0; z-index: 1 }
  .scale text { font-size: 22px }
  .invitation { font-size: 24px }
  .cloud-points, .post-points { stroke-width: 5 }
}
