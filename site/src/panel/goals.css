.goals { display: grid; gap: 0.7rem; }
.allowance { display: flex; flex-wrap: wrap; gap: 0.3rem 1.2rem; }
.tally { display: flex; align-items: center; gap: 0.55rem; margin: 0; font-weight: 600; }
.mark { display: flex; align-items: center; gap: 0.35rem; margin: 0; color: var(--guide); }
.pips { display: flex; gap: 3px; }

.pips i {
  width: 0.7rem;
  height: 1.1rem;
  background: #ffffff30;
  clip-path: polygon(0 0, 100% 0, 50% 100%);
}

.pips .used { background: var(--primary-text); }

ul { display: grid; gap: 0.4rem; margin: 0; padding: 0; list-style: none; }

li {
  display: flex;
  align-items: center;
  gap: 0.6rem;
  margin: 0;
  padding: 0.5rem 0.75rem;
  border-radius: var(--radius);
  background: color-mix(in srgb, currentColor 11%, transparent);
}

.rock { color: #ff9aa4; }
.route { color: var(--gap-alarm); }
.met { color: var(--good); }
