.cutaway { grid-area: cutaway }
.band { fill: var(--land); stroke: #12302c; stroke-opacity: 0.4; stroke-width: 0.3 }
.band.dry { fill: none; stroke: #d9480f; stroke-opacity: 1; stroke-width: 3; stroke-linejoin: round }
.swatch { fill: var(--land) }
.swatch.dry { fill: #d9480f }
.rock { stroke: var(--rule); stroke-width: 2; stroke-linecap: round }
.milestone path { stroke: var(--ivory); stroke-opacity: 0.5; stroke-width: 0.6 }
