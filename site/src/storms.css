/* A best score goes under its button's title, so that earning one doesn't widen the header. */
.segmented button { flex-direction: column; gap: 0; padding-block: 0; line-height: 1 }
small { color: var(--ink); font-size: 0.65rem; font-variant-numeric: tabular-nums }

.chase { flex: none }
.chase button { min-width: 72px; padding-inline: 2px }

@media (width < 720px) {
  .levels { flex: 1 }
  .levels button { flex: auto; padding-inline: 2px }
}

@media (width < 400px) {
  .segmented button { font-size: 0.8rem }
}
