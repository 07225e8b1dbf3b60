/* Dashes and dots mark an axis of symmetry, and nothing else in the sky has them. */
line, path { stroke: var(--bolt); stroke-width: 1.5; stroke-dasharray: 14 6 2 6; vector-effect: non-scaling-stroke }
.mirror-line { opacity: 0.45 }

.mirror-note { display: flex; align-items: center; gap: 10px; margin: 0; color: var(--bolt); font-size: 0.85rem; line-height: 1.3 }
.mirror-note svg { flex: none; width: 42px }
