.take-back { flex: auto; gap: 4px; margin-block: 4px; padding-inline: 8px; box-shadow: inset 0 0 0 1px var(--accent) }

@media (any-pointer: coarse) {
  .take-back { min-height: 44px }
}
