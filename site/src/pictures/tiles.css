.glint { fill: none; stroke: #fff; stroke-width: 1.2; stroke-linecap: round }
.scale { stroke: #4f9d8b; stroke-opacity: 0.55 }
.brass-edge { stroke: #c9a25e; stroke-width: 2 }
.petal { fill: #3f9a82; stroke: #e9d3a1; stroke-width: 1.5 }
.petal.rose { fill: #f09cac }

.slim { --width: 11px; --tile: 13px; fill: none }
.stout { --width: 18px; --tile: 21px; fill: none }
.border-edge { stroke: #b8945a; stroke-width: calc(var(--width) + 4px) }
.border-mint, .border-rose { stroke-width: var(--width); stroke-dasharray: var(--tile) calc(var(--tile) + 3px) }
.border-mint { stroke: #b5ebd3 }
.border-rose { stroke: #f3a3b1; stroke-dashoffset: calc(var(--tile) + 1.5px) }
.border-shine { stroke: #fff; stroke-width: 2; opacity: 0.4 }
