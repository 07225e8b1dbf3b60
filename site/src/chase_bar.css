.chase-bar {
  display: grid;
  grid-template-columns: repeat(3, minmax(0, 1fr));
  align-self: center;
  padding-block: 4px;
  border: 1px solid var(--edge);
  border-radius: 10px;
  background: var(--panel);
  font-size: 0.85rem;
  line-height: 1.2;
  text-align: center;
  white-space: nowrap;
}

p { display: grid; margin: 0; color: var(--faint) }
p + p { border-left: 1px solid var(--edge) }
strong { color: #fff; font-variant-numeric: tabular-nums }
.total { color: var(--ink) }

/* A post is bright if this storm may have it, dim if it's held back, and hollow once it's spent. */
.pips { display: flex; align-items: center; justify-content: center; gap: 4px; height: 1.2em }
i { width: 9px; height: 9px; border-radius: 50%; background: var(--ink) }
.held { background: color-mix(in srgb, var(--ink) 45%, var(--panel)) }
.spent { background: none; box-shadow: inset 0 0 0 1px var(--faint) }
