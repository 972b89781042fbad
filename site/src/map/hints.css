.hint, .advised, .arrow { fill: none; stroke-linecap: round; stroke-linejoin: round; pointer-events: none; }

.hint { stroke: var(--good); stroke-width: 2.5; stroke-dasharray: 8 8; }
.hint .halo { fill: #5fe3b01f; stroke: #0b2a2e; stroke-width: 5; }

.advised path { stroke: var(--guide); stroke-width: 2; vector-effect: non-scaling-stroke; }
.advised .halo { fill: #ff9be31f; stroke: #3a0f33; stroke-width: 4; }

.arrow { stroke: var(--chosen); stroke-width: 5; }
.arrow .halo { stroke: white; stroke-width: 9; }
.arrow circle { fill: var(--chosen); stroke: white; stroke-width: 3; }

@media (prefers-reduced-motion: no-preference) {
  .arrow circle { animation: travel 2s ease-in-out infinite; }
}

@keyframes travel {
  0% { opacity: 0; translate: 0; }
  20% { opacity: 1; translate: 0; }
  75% { opacity: 1; translate: var(--travel); }
  100% { opacity: 0; translate: var(--travel); }
}
