label { display: grid; grid-template-columns: 5.4rem minmax(0, 1fr) 3.2rem; align-items: center; gap: 0.4rem; }
label > * { grid-column: auto; }
input { width: 100%; height: 1.7rem; min-height: 0; }
.reading { color: #b9c3dc; font-variant-numeric: tabular-nums; text-align: right; }
