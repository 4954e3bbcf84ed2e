.rock { fill: #54404f }
.edges { fill: none; stroke: #4a2f1b; stroke-width: 1.5; pointer-events: none }

/* A line is too fine for a finger, so it has a margin that can't be seen. */
.reach { fill: none; stroke: transparent; stroke-width: 9; cursor: pointer }

text { fill: #1b5248; font: 16px var(--font-heading); font-variant-numeric: inherit; text-anchor: middle; pointer-events: none }
.numeral { fill: #0c1f1f; font-size: 15px }
.title { font-style: italic }
.stalactite .title { fill: #a8405c }
.scale-bar path { fill: none; stroke: #1b5248; stroke-width: 1.5 }
