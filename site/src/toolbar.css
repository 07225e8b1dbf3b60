.toolbar { display: flex; flex-wrap: wrap; align-items: center; gap: 8px 4px }
.segmented { margin-right: 6px }
.flash { margin-left: auto }

/* On a phone the tools show only their icons, so that they fit in one row. */
@media (width < 640px) {
  .toolbar { column-gap: 0 }
  .segmented span { position: absolute; clip-path: inset(50%) }
}

/* On the smallest they don't, and the flash gets a whole row. */
@media (width < 360px) {
  .flash { flex: 1 }
}
