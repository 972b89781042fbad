@import "stet/look";

@palette { color: #4cc3f0; gray: cool }

:root {
  --font-heading: "Iowan Old Style", "Palatino Linotype", Palatino, Georgia, serif;
  --night: #12172b;
  --rock-alarm: #ff4d5e;
  --gap-alarm: #ffc233;
  --trail: #e8590c;
  --good: #5fe3b0;
  --chosen: #7a52f4;
  background: var(--night);
}

.game {
  display: grid;
  grid-template-columns: minmax(0, 1fr) 21.5rem;
  height: 100dvh;
  background: var(--night);
}

.stage {
  position: relative;
  overflow: hidden;
  background: #3b3a66;
  user-select: none;
}

.stage > svg {
  position: absolute;
  inset: 0;
  width: 100%;
  height: 100%;
}

/* The messages over the map let a drag through. */
.overlay {
  position: absolute;
  inset: auto 1rem 1.25rem;
  display: grid;
  justify-items: center;
  pointer-events: none;
}

.game.tall { grid-template: 70svh auto / minmax(0, 1fr); height: auto; min-height: 100dvh; }
