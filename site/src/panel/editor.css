.editor {
  padding: 0.7rem 0.85rem;
  border: 1px solid #ffffff1c;
  border-radius: var(--radius);
  outline: none;
  background: #ffffff08;
}

header { display: flex; align-items: center; justify-content: space-between; gap: 0.5rem; }
header p { margin: 0; }
header :global([role="tablist"]) { gap: 0.2rem; margin: 0; border: 0; box-shadow: none; }

header :global([role="tab"]) {
  justify-content: center;
  width: 1.9rem;
  height: 1.9rem;
  min-height: 0;
  padding: 0;
  border: 0;
  border-radius: 50%;
  background: #ffffff14;
  box-shadow: none;
}

header :global([role="tab"][aria-selected="true"]) { background: var(--chosen); color: white; }
.editor :global([role="tabpanel"]) { margin: 0; padding: 0; }

.sliders { display: grid; gap: 0.2rem; margin-block: 0.7rem; }

.changes { display: flex; gap: 0.4rem; }
.changes button { flex: 1 1 auto; }
.changes [aria-pressed="true"] { background: var(--chosen); color: white; }
