/* This runs to the panel's edges. */
.guide {
  display: grid;
  grid-template-columns: minmax(0, 1fr) auto;
  align-items: center;
  gap: 0.75rem;
  margin: -0.6rem -1.25rem -1.1rem;
  padding: 0.4rem 1.25rem 0.6rem;
  border-top: 1px solid transparent;
}

/* The advice stays in sight however the panel is scrolled. Its height seldom changes, so that the
   buttons round it keep still. */
.on { position: sticky; bottom: -1.1rem; border-color: var(--guide); background: #2b2047; }
:global(.stacked) .on { bottom: 0; }
.on .buttons { min-height: 4.4rem; }

p { margin: 0; }
.advice { color: white; font-size: 0.85rem; line-height: 1.3; }
.buttons { display: flex; flex-direction: column; align-self: end; justify-content: end; gap: 0.4rem; }
.buttons [aria-pressed="true"] { background: #ff9be330; color: var(--guide); }

/* There's little room under the map in a short, wide window. */
@media (max-height: 500px) and (min-width: 500px) {
  :global(.stacked) .on { padding-block: 0.15rem; }
  :global(.stacked) .on .buttons { flex-direction: row; align-self: center; min-height: 0; }
  :global(.stacked) .advice { font-size: 0.75rem; }
}
