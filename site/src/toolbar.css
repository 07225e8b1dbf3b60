.toolbar { display: flex; flex-wrap: wrap; align-items: center; gap: 8px 4px }
.segmented { margin-right: 6px }
.flash { margin-left: auto }
