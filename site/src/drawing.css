path { fill: none; stroke: var(--ink); stroke-linecap: round }

.sketch { stroke-width: 3.5 }
/* After the flash, the sketch is broad enough to show on both sides of the bolt. */
.sketch.broad { stroke-width: 10; opacity: 0.85 }
.sketch-kinks { stroke-width: 8 }
.next-line { stroke-width: 2.5; stroke-dasharray: 2 7 }
.doomed { stroke: #ff5d5d; stroke-width: 7 }
.anchor { fill: var(--ink) }
.cursor { fill: none; stroke: var(--ink); stroke-width: 1.5 }
.cursor.idle { stroke: var(--faint) }
.unplaced { opacity: 0.5 }
