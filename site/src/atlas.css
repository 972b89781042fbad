.atlas { width: min(58rem, 100vw - 1.5rem); max-width: none; background: var(--night); }
header { display: flex; align-items: center; justify-content: space-between; }
h2 { margin: 0; font-family: var(--font-heading); font-size: 1.7rem; }

ol {
  display: grid;
  grid-template-columns: repeat(auto-fill, minmax(min(11rem, 40%), 1fr));
  gap: 1rem;
  margin: 0;
  padding: 0;
  list-style: none;
}

li { margin: 0; }
.tile { display: grid; justify-content: stretch; gap: 0.15rem; width: 100%; text-align: left; }

.thumbnail {
  width: 100%;
  height: auto;
  margin-bottom: 0.25rem;
  border-radius: var(--radius);
  background: linear-gradient(135deg, #8a6874, #4c4268 55%, #37355f);
}

.tile:hover .thumbnail { filter: brightness(1.2); }
.tile[aria-current="true"] .thumbnail { outline: 2px solid var(--primary-text); outline-offset: 2px; }
.floor { fill: #14424a; stroke: #e7b9a6; stroke-width: 6; }
.ice { fill: #e3f4fd; }
.lakes { fill: #1691d0; }

/* The smallest pillar would be a speck, so each has a thick rim. */
.pillar { fill: #4a4474; stroke: #e8845a; stroke-width: 18; stroke-linejoin: round; paint-order: stroke; }

.score { display: flex; align-items: center; gap: 0.3rem; color: #b9c3dc; }
.solved { color: var(--good); }
.par { color: var(--gap-alarm); }
