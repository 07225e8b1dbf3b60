.lightning { position: absolute; inset: 0; width: 100%; pointer-events: none; will-change: transform }
.lightning path { fill: none; stroke-linecap: round }
.glow { stroke: var(--glow); stroke-width: 22; opacity: 0.8 }
.crackle { stroke: #d9ccff; stroke-width: 1; opacity: 0.8 }
.bolt { stroke: #fff; stroke-width: 3.2 }

.glare {
  position: absolute;
  inset: 0;
  background: radial-gradient(circle at 50% 55%, #fff, #b9a6ff 70%);
  opacity: 0;
  pointer-events: none;
}

@media (prefers-reduced-motion: no-preference) {
  .glare { animation: glare 1.4s cubic-bezier(0.1, 0.7, 0.2, 1) }
}

@keyframes glare { from { opacity: 0.85 } }

.result {
  display: flex;
  flex-wrap: wrap;
  align-items: center;
  gap: 12px 20px;
  padding: 14px 18px;
  outline: none;
  border: 1px solid #4a3f8c;
  border-radius: 14px;
  background: linear-gradient(100deg, #272052, var(--panel) 70%);
}

p { margin: 0; color: var(--faint); font-size: 0.85rem }
h2 { margin: 0 0 4px; font: 400 1.45rem / 1.2 var(--font-heading) }

.points { display: grid; justify-items: center }
.points strong { color: #fff; font: 400 3.6rem / 1 var(--font-heading); text-shadow: 0 0 24px var(--glow) }
.detail { flex: 1 1 200px }
.sum b { font-weight: 400 }
.found { color: var(--bolt) }
.on-target { color: var(--ink) }
.seen { margin-top: 4px; color: #fff }
.next { display: grid; gap: 8px }
.next:empty { display: none }

@media (width < 640px) {
  .detail { flex-basis: 150px }
  .next { flex: 1 1 100%; grid-auto-flow: column }
}
