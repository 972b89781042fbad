.coach {
  margin: 0;
  padding: 0.6rem 1.1rem;
  border: 1px solid #ffffff26;
  border-radius: 1.4rem;
  background: #12172be6;
  font-size: 1rem;
  text-align: center;
  text-wrap: balance;
}

.notice {
  justify-self: center;
  margin: 0 0 0.4rem;
  padding: 0.2rem 0.8rem;
  border: 1px solid var(--gap-alarm);
  border-radius: 1rem;
  background: #12172be6;
  color: var(--gap-alarm);
  font-size: 0.85rem;
}

.won { border-color: var(--good); border-radius: 2rem; }
.victory { display: flex; align-items: center; gap: 0.6rem; color: var(--good); }
.victory strong { font-family: var(--font-heading); font-size: 1.2em; line-height: 1.15; }
.victory button { flex: none; margin: 0 -0.5rem 0 0.5rem; border-radius: 2rem; pointer-events: auto; }

.problem { border-color: var(--rock-alarm); color: #ffd3d7; }

:global(.stacked) .coach {
  display: grid;
  place-content: center;
  min-height: 3rem;
  padding-block: 0.2rem;
  border-width: 1px 0;
  border-radius: 0;
  background: #1b2240;
  font-size: 0.85rem;
  line-height: 1.3;
}

@media (max-height: 500px) {
  .coach { padding-block: 0.25rem; font-size: 0.75rem; }
}
