small { color: var(--ink); font-variant-numeric: tabular-nums }

@media (width < 640px) {
  .levels { order: 1; width: 100% }
  .levels button { flex: 1; padding-inline: 4px }
}
