.levels { margin-right: 8px }

/* A best score goes under its level's title, so that earning one doesn't widen the header. */
.levels button { flex-direction: column; gap: 0; padding-block: 0; line-height: 1 }
small { color: var(--ink); font-size: 0.65rem; font-variant-numeric: tabular-nums }

@media (width < 640px) {
  .levels { order: 1; width: 100%; margin: 0 }
  .levels button { flex: 1; padding-inline: 4px }
}
