small { color: var(--ink); font-variant-numeric: tabular-nums }

.levels { margin-right: 8px }

@media (width < 640px) {
  .levels { order: 1; width: 100%; margin: 0 }
  .levels button { flex: 1; padding-inline: 4px }
}
