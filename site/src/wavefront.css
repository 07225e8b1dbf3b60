/* Sound doesn't go below the ground. */
svg {
  position: absolute;
  inset: 0;
  width: 100%;
  clip-path: inset(0 0 6.6%);
  pointer-events: none;
  will-change: transform;
}

.ring { fill: none; stroke: var(--post); opacity: 0.85 }
