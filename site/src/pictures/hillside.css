.hillside { --grass: #93c48b; --leaf: #37846b; --pale-leaf: #58a27a; --birch-leaf: #b1d884 }
.hillside.dim { filter: brightness(var(--daylight)) }
.hillside.dry { --grass: #dcb872; --leaf: #9b7a41; --pale-leaf: #b8924c; --birch-leaf: #d9a95b }

.turf { fill: color-mix(in srgb, #f4f8fb var(--snow), var(--grass)) }
.leaves { fill: color-mix(in srgb, #e4edf2 var(--snow), color-mix(in srgb, #e39a52 var(--autumn), var(--leaf))); stroke: #1d4d3f40 }
.leaves.pale { --leaf: var(--pale-leaf) }
.birch { --leaf: var(--birch-leaf) }
.needles { fill: color-mix(in srgb, #12403c 55%, var(--leaf)) }
.trunk { fill: #5d4644 }
.bark { fill: none; stroke: #fffaf0; stroke-width: 1.8; stroke-linecap: round }
.heather { fill: color-mix(in srgb, #e4e0f2 var(--snow), #b283be); stroke: #7d5c9160 }
.wall { fill: #b3b0aa; stroke: #74726f; stroke-linejoin: round }
.plaster { fill: #fcf0dc; stroke: #a98770; stroke-width: 0.6 }
.roof { fill: #d9758a }
.mint .roof { fill: #3f9a82 }
.opening { fill: #5d4644 }
.seep { fill: none; stroke: var(--water); stroke-width: 1.6; stroke-linejoin: round; stroke-linecap: round }
.seep.dry { stroke: #35292d }
