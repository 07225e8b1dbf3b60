.rigging { fill: none; stroke: var(--post); stroke-width: 1.6; stroke-linecap: round }
.solid { fill: var(--post) }
.halo { fill: var(--post); opacity: 0.22 }
text { fill: var(--night); font-size: 16px; font-weight: 700; text-anchor: middle }
