@import "stet/look";

@palette { color: #4cc3f0; gray: cool }

:root {
  --font-heading: "Iowan Old Style", "Palatino Linotype", Palatino, Georgia, serif;
  --night: #12172b;
  --rock-alarm: #ff4d5e;
  --gap-alarm: #ffc233;
  --trail: #e8590c;
  --good: #5fe3b0;
  --chosen: #7a52f4;
  --guide: #ff9be3;
  background: var(--night);
}

/* src/map/layout.stet picks the layout, and has to know the room that each leaves for the map. */
.game {
  --secondary: #262e4d;
  --accent: #323c62;
  display: grid;
  grid-template-columns: minmax(0, 1fr) 21.5rem;
  height: 100dvh;
  background: var(--night);
}

.stage {
  position: relative;
  overflow: hidden;
  background: #3b3a66;
  user-select: none;
}

/* The terrain runs on past the map's edges, to fill a stage of any shape. */
.stage > svg {
  position: absolute;
  inset: 0;
  width: 100%;
  height: 100%;
}

/* The messages over the map let a drag through. */
.overlay {
  position: absolute;
  inset: auto 1rem 1.25rem;
  display: grid;
  justify-items: center;
  pointer-events: none;
}

/* Stacked, the map stays in sight while the panel scrolls, and the coach is below it. */
.game.stacked { display: block; height: auto; min-height: 100dvh; }
.stacked .stage { position: sticky; top: 0; z-index: 1; height: 70svh; }
.stacked .stage > svg { height: calc(100% - 3rem); }
.stacked .overlay { inset: auto 0 0; justify-items: stretch; }

/* A control that gets the focus is scrolled out from under the map. */
:root:has(.stacked) { scroll-padding-top: calc(70svh + 0.5rem); }

/* And from under the guide's advice. */
:root:has(.stacked .advice) { scroll-padding-bottom: min(7rem, 17svh); }
.game aside:has(.advice) { scroll-padding-bottom: 7rem; }

@media (max-height: 500px) {
  .overlay { inset: auto 0.5rem 0.4rem; }
}
