.arc { fill: none; stroke: var(--post); opacity: 0.36 }

.crossing { fill: #14163088; stroke: #dfe3ff; stroke-width: 1.2; opacity: 0.7 }
.crossing.unanimous { fill: #fff; stroke: #ffffff40; stroke-width: 11; opacity: 1 }

@media (prefers-reduced-motion: no-preference) {
  .arc { animation: arrive 0.7s ease-out }
}

@keyframes arrive { from { opacity: 1 } }
