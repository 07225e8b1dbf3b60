.lesson {
  display: grid;
  grid-template-columns: minmax(0, 1fr) minmax(0, 1fr);
  align-items: center;
  gap: 16px;
  padding: 20px 14px;
  border: 1px solid var(--edge);
  border-radius: 14px;
  background: var(--panel);
}

svg { width: 100%; max-height: max(110px, (100dvh - 300px) / 3); border-radius: 8px; background: #0c0e22 }
h2 { margin: 0; font: 400 1.2rem / 1.2 var(--font-heading) }
p { margin: 6px 0 10px; color: var(--faint); font-size: 0.9rem }

.ripple { fill: none; stroke: var(--post); stroke-dasharray: 3 7; opacity: 0.3 }
.listener { fill: var(--post) }
.example { stroke: var(--bolt); stroke-width: 4.5; stroke-linecap: round }

.example-trace {
  fill: color-mix(in srgb, var(--post) 45%, transparent);
  stroke: var(--post);
  vector-effect: non-scaling-stroke;
}
