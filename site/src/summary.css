.chase-summary {
  container-type: inline-size;
  display: grid;
  gap: 12px;
  padding: 14px;
  border: 1px solid #4a3f8c;
  border-radius: 14px;
  background: linear-gradient(160deg, #272052, var(--panel) 70%);
}

h2 { margin: 0; font: 400 1.45rem / 1.2 var(--font-heading) }
p { margin: 0; color: var(--faint); font-size: 0.85rem }

ol { display: grid; grid-template-columns: repeat(4, minmax(0, 1fr)); gap: 8px; margin: 0; padding: 0; list-style: none }

li {
  display: grid;
  grid-template-columns: auto auto;
  align-items: baseline;
  margin: 0;
  padding-bottom: 6px;
  overflow: hidden;
  border: 1px solid var(--edge);
  border-radius: 8px;
  background: var(--night);
  white-space: nowrap;
}

h3 { grid-column: 1 / -1; margin: 0 8px; font: 600 0.85rem / 1.25 var(--font-sans) }
.score { margin-left: 8px; color: var(--ink); font: 400 1.3rem / 1.1 var(--font-heading) }
.posts { margin-right: 8px; font-size: 0.8rem; text-align: right }

svg { grid-column: 1 / -1; width: 100%; background: linear-gradient(#0c0e22, #23275a) }
path { fill: none; stroke-linecap: round; vector-effect: non-scaling-stroke }
.ground { fill: var(--night) }
.drawn { stroke: var(--ink); stroke-width: 4.5; opacity: 0.85 }
.struck { stroke: #fff; stroke-width: 1.5 }

footer { display: flex; flex-wrap: wrap; align-items: center; justify-content: space-between; gap: 8px }
.total strong { color: #fff; font: 400 2.4rem / 1 var(--font-heading); text-shadow: 0 0 24px var(--glow) }
.seen { color: #fff }

@container (width < 440px) {
  ol { grid-template-columns: repeat(2, minmax(0, 1fr)) }
}
