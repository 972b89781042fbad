.hike { pointer-events: none; stroke-linecap: round; stroke-linejoin: round; }
.trail { fill: none; stroke: var(--trail); stroke-width: 3.2; stroke-dasharray: 0.1 7; }

.tent { fill: #ffb13d; stroke: #7a4a10; stroke-width: 1.5; }
.door { fill: #7a4a10; }
.pole { fill: none; stroke: #28304d; stroke-width: 1.8; }
.pennant { fill: var(--trail); }
.reached { fill: #14b57d; }
.spark { stroke: #ffe08a; stroke-width: 4; opacity: 0; }

.legs { fill: none; stroke: #28304d; stroke-width: 3.6; }
.pack { fill: #2f6f5e; }
.jacket, .hat { fill: #d9342b; }
.face { fill: #e9b48c; }

@media (prefers-reduced-motion: no-preference) {
  .arrived .figure { animation: cheer 0.28s ease-out 8 alternate; }
  .spark { animation: burst 0.9s ease-out 2; }
}

@keyframes cheer { to { translate: 0 -11px; } }
@keyframes burst { from { opacity: 1; } to { translate: 0 -46px; } }
