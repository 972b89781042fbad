aside {
  display: flex;
  flex-direction: column;
  gap: 1.1rem;
  padding: 1.1rem 1.25rem;
  overflow-y: auto;
}

/* Stacked, it's the window that scrolls, and the guide's advice has to stick to that. */
:global(.stacked) aside { overflow-y: visible; }

h1, h2, p { margin: 0; }
header { display: flex; align-items: center; }
header h1 { flex: 1; }
h1 { color: #bfe8fb; font-size: 1.2rem; font-style: italic; font-weight: 500; }
h2 { font-family: var(--font-heading); font-size: 1.7rem; line-height: 1.15; }
.level { display: grid; gap: 0.35rem; }
.level small { color: var(--primary-text); font-weight: 600; letter-spacing: 0.08em; text-transform: uppercase; }
.level p { color: #b9c3dc; }
