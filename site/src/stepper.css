.stepper { display: flex; gap: 6px; padding-block: 4px }

/* Quick taps are steps, and mustn't zoom the page. */
button { gap: 4px; padding-inline: 8px; touch-action: manipulation }

/* The switch's lamp is like the pin over a clap. */
.lamp { width: 9px; height: 9px; border: 1.5px solid var(--post); border-radius: 50% }
[aria-checked="true"] { background: var(--post); color: var(--night) }
[aria-checked="true"] .lamp { background: var(--night); border-color: var(--night) }

@media (any-pointer: coarse) {
  button { flex: auto; min-width: 44px; min-height: 44px; padding-inline: 4px }
}
