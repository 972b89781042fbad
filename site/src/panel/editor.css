.editor {
  padding: 0.7rem 0.85rem;
  border: 1px solid #ffffff1c;
  border-radius: var(--radius);
  outline: none;
  background: #ffffff08;
}

header { display: flex; align-items: center; justify-content: space-between; gap: 0.5rem; }
header p { margin: 0; }
header :global([role="tablist"]) { gap: 0.2rem; margin: 0; border: 0; box-shadow: none; }

header :global([role="tab"]) {
  justify-content: center;
  width: 1.9rem;
  height: 1.9rem;
  min-height: 0;
  padding: 0;
  border: 0;
  border-radius: 50%;
  background: #ffffff14;
  box-shadow: none;
}

header :global([role="tab"][aria-selected="true"]) { background: var(--chosen); color: white; }
.editor :global([role="tabpanel"]) { margin: 0; padding: 0; }

.sliders { display: grid; gap: 0.2rem; margin-block: 0.7rem; }
label { display: grid; grid-template-columns: 5.4rem minmax(0, 1fr) 3.2rem; align-items: center; gap: 0.4rem; }
label > * { grid-column: auto; }
input { width: 100%; height: 1.7rem; min-height: 0; }
.reading { color: #b9c3dc; font-variant-numeric: tabular-nums; text-align: right; }

.changes { display: flex; gap: 0.4rem; }
.changes button { flex: 1 1 auto; }
.changes [aria-pressed="true"] { background: var(--chosen); color: white; }
