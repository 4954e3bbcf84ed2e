.cutaway { grid-area: cutaway }
.layer { fill: var(--land); stroke: #12302c; stroke-opacity: 0.4; stroke-width: 0.3 }
.layer.dry { fill: none; stroke: var(--drought-line); stroke-opacity: 1; stroke-width: 3; stroke-linejoin: round }
.swatch { fill: var(--land) }
.swatch.dry { fill: var(--drought-line) }
.rock { stroke: var(--rule); stroke-width: 2; stroke-linecap: round }
.milestone path { stroke: var(--ivory); stroke-opacity: 0.5; stroke-width: 0.6 }

button { flex: none; border: 1px solid var(--brass); border-radius: 20px; background: color-mix(in srgb, var(--brass) 16%, var(--night)); color: var(--ivory); scroll-margin-bottom: var(--dock-clearance) }
button:hover { background: color-mix(in srgb, var(--brass) 32%, var(--night)) }
