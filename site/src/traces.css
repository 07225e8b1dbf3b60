.trace-card { padding: 10px 14px 6px; border: 1px solid var(--edge); border-radius: 14px; background: var(--panel) }

header { display: flex; flex-wrap: wrap; align-items: center; gap: 6px; min-height: 2rem; margin-bottom: 4px }

h2 {
  flex: none;
  width: 26px;
  margin: 0 2px 0 0;
  border-radius: 7px;
  background: var(--post);
  color: var(--night);
  font: 700 0.95rem / 26px var(--font-sans);
  text-align: center;
}

/* Take back stands apart from the stepper, or fills a row of its own where there's no room. */
footer { display: flex; flex-wrap: wrap; gap: 4px 20px }
footer > :global(.stepper) { flex: 999 auto }

header button[aria-pressed="true"] { background: var(--post); color: var(--night) }

.summary { margin: 0 auto 0 0; color: var(--faint); font-size: 0.85rem; line-height: 1.1 }

.likeness { display: block; color: var(--ink); white-space: nowrap }
.likeness.exact { color: #fff; font-weight: 700 }

/* The pins are above the drawing, and the seconds are below it. */
.chart { position: relative; padding-block: 16px 10px }
.chart svg { display: block; width: 100%; height: clamp(84px, (100dvh - 392px) / 3, 180px) }

path { stroke-linejoin: round; vector-effect: non-scaling-stroke }

/* The strike's shadow lies under the sketch's trace, as a shape to fill. */
.goal { fill: var(--post); opacity: 0.16 }
.own { fill: color-mix(in srgb, var(--ink) 40%, transparent); stroke: var(--ink) }

.heard {
  fill: color-mix(in srgb, var(--post) 45%, transparent);
  stroke: var(--post);
}

.second {
  position: absolute;
  inset-block: 16px 0;
  display: flex;
  align-items: end;
  padding-left: 4px;
  border-left: 1px solid #ffffff14;
  color: var(--faint);
  font-size: 0.72rem;
  line-height: 1.2;
  white-space: nowrap;
  pointer-events: none;
}

.clap { position: absolute; inset-block: 0; width: auto; min-width: 0; padding: 0; border-radius: 4px; background: none; cursor: pointer }
.clap:hover { background: #ffffff12 }

.pin {
  position: absolute;
  top: 3px;
  width: 9px;
  height: 9px;
  border: 1.5px solid var(--post);
  border-radius: 50%;
  translate: -50%;
}

.clap[aria-pressed="true"] .pin { background: var(--post); box-shadow: 0 0 8px var(--post) }

.playhead {
  position: absolute;
  inset-block: 16px 10px;
  width: 2px;
  background: #fff;
  translate: -50%;
  pointer-events: none;
}

.marker { position: absolute; inset-block: 16px 0; border-left: 1px dashed #fffb; pointer-events: none }

.current { position: absolute; inset-block: 12px 14px; border-left: 1px solid #fff; pointer-events: none }

.marker span, .current span {
  position: absolute;
  bottom: 0;
  padding-inline: 5px;
  background: var(--panel);
  font-size: 0.72rem;
  line-height: 1.2;
  white-space: nowrap;
}

/* The current clap's label is a row above the marker's, so the trace has to show through it. */
.current span { background: none; color: var(--post); font-weight: 700; text-shadow: 0 0 3px var(--night) }

.chart:has(.marker) .second { color: transparent }
.late span { right: 1px }

/* Beside the sky, three cards and their steppers share the window's height. */
@media (width >= 800px) and (orientation: landscape) {
  .chart svg { height: clamp(84px, (100dvh - 488px - var(--chase-room, 0px)) / 3, 180px) }
}

@media (width < 960px) {
  .trace-card { padding-inline: 10px }
  header { gap: 4px }
  header :global(button) { gap: 4px; padding-inline: 6px }
}

/* The three buttons would split over two rows here, so they take the second together. */
@media (width < 360px) {
  .summary { display: flex; flex-basis: calc(100% - 32px); gap: 8px }
  header :global(button) { flex: 1 }
}
