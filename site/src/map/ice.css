.ice-shadow { fill: #06142a; opacity: 0.45; translate: 4px 7px; }
.section:not(.frozen) { cursor: grab; }
.section:not(.frozen):hover .rim { stroke: white; stroke-width: 3; }
.rim { fill: none; stroke: #5fb4dc; stroke-width: 1.6; stroke-linejoin: round; }
.flow { fill: none; stroke: #7cc3e6; stroke-width: 1.3; stroke-linecap: round; opacity: 0.45; }
.grit { fill: #7d8ba6; opacity: 0.55; }
.stones { fill: #4d5673; opacity: 0.8; }
.shore { fill: #6fd0ee; }
.water { fill: #1691d0; }

.aground, .scrapes { pointer-events: none; }
.hatch-ground { fill: var(--rock-alarm); opacity: 0.2; }
.hatch-line { fill: var(--rock-alarm); opacity: 0.5; }
.scrapes { fill: none; stroke: var(--rock-alarm); stroke-width: 7; stroke-linecap: round; }
