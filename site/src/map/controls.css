.handle { cursor: ew-resize; }
.hinge { fill: #eaf8ff; stroke: #1d5f8a; stroke-width: 2.5; }
.pin { fill: #1d5f8a; }
.diamond { fill: var(--chosen); stroke: white; stroke-width: 2.5; stroke-linejoin: round; }
.selected .hinge { fill: var(--chosen); stroke: white; }
.selected .pin { fill: white; }

.stroke { stroke: white; stroke-width: 2.5; stroke-dasharray: 1 7; stroke-linecap: round; }
.planned { fill: white; stroke: var(--chosen); stroke-width: 4; stroke-linecap: round; }
.refused { stroke: #3a3f55; stroke-dasharray: 3 8; }
