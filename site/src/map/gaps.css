.gap { fill: #0b3f86; opacity: 0.6; }

.lips { stroke: #1a6fb0; stroke-width: 2.4; stroke-linecap: round; pointer-events: none; }

.blocking {
  fill: var(--gap-alarm);
  stroke: var(--gap-alarm);
  stroke-width: 3;
  stroke-linejoin: round;
  opacity: 0.95;
}

@media (prefers-reduced-motion: no-preference) {
  .blocking { animation: throb 0.8s ease-in-out infinite alternate; }
}

@keyframes throb { to { opacity: 0.6; } }

.leap { stroke: #3b2500; stroke-width: 3; stroke-linecap: round; pointer-events: none; }
.gap-label { pointer-events: none; }
.gap-label rect { fill: var(--gap-alarm); stroke: #3b2500; stroke-width: 1.5; }
.gap-label text { fill: #2a1a00; font-size: 20px; font-weight: 700; text-anchor: middle; }
