.chase-summary {
  container-type: inline-size;
  display: grid;
  gap: 12px;
  padding: 14px;
  border: 1px solid #4a3f8c;
  border-radius: 14px;
  background: linear-gradient(160deg, #272052, var(--panel) 70%);
}

h2 { margin: 0; font: 400 1.45rem / 1.2 var(--font-heading) }
p { margin: 0; color: var(--faint); font-size: 0.85rem }

ol { display: grid; grid-template-columns: repeat(4, minmax(0, 1fr)); gap: 12px 10px; margin: 0; padding: 0; list-style: none }
li { display: grid; grid-template-columns: minmax(0, 1fr) auto; align-items: center; margin: 0; line-height: 1.25 }
h3 { margin: 0; font: 600 0.85rem / 1.25 var(--font-sans) }
.score { grid-area: 2 / 2 / 4; color: #fff; font: 400 1.4rem / 1 var(--font-heading) }

svg { grid-column: 1 / -1; width: 100%; margin-bottom: 6px; border-radius: 8px; background: linear-gradient(#0c0e22, #1b1f4b) }
path { fill: none; stroke-linecap: round; vector-effect: non-scaling-stroke }
.ground { fill: var(--night) }
.drawn { stroke: var(--ink); stroke-width: 4.5; opacity: 0.85 }
.struck { stroke: #fff; stroke-width: 1.5 }

footer { display: flex; flex-wrap: wrap; align-items: center; justify-content: space-between; gap: 8px }
.total strong { color: #fff; font: 400 2.4rem / 1 var(--font-heading); text-shadow: 0 0 24px var(--glow) }
.seen { color: #fff }

@container (width < 440px) {
  ol { grid-template-columns: repeat(2, minmax(0, 1fr)) }
}
