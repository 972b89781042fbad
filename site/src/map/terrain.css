.terrain { will-change: transform; stroke-linejoin: round; }
.facets { fill: currentColor; stroke: currentColor; }
.floor { fill: #14424a; }
.meadow { fill: none; stroke: #1c5654; stroke-width: 70; opacity: 0.7; }
.stream { fill: none; stroke: #3f93b0; stroke-width: 5; opacity: 0.6; }
.wall-shadow { fill: none; stroke: #081a2b; stroke-width: 20; opacity: 0.4; }
.wall { fill: none; stroke: #ead6cf; stroke-width: 2; }

.pillar { fill: #5b5284; pointer-events: none; stroke-linejoin: round; }
.pillar .odd { fill: #4a4474; }
.pillar .sunlit { fill: #f0b193; }
.pillar .sunlit.odd { fill: #cf9588; }
.pillar-base { stroke: #ead6cf; stroke-width: 1.5; }
