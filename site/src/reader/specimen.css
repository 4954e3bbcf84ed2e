.specimen { grid-area: specimen; width: 100%; height: 100%; user-select: none; -webkit-tap-highlight-color: transparent }
.rock { fill: #54404f; stroke: #2b2530; stroke-width: 2 }
.edge, .cut .seam { vector-effect: non-scaling-stroke; stroke-linejoin: round }

/* Every other band is darker, so that the centuries of one age don't run together. */
.specimen :global(.band) { fill: color-mix(in srgb, var(--land) 90%, #2b2530); cursor: pointer }
.specimen :global(.band.odd) { fill: color-mix(in srgb, var(--land) 74%, #2b2530) }
.specimen :global(.band.lit) { fill: color-mix(in srgb, var(--land) 16%, #fffbe6) }

/* A seam is a band without stone. */
.specimen :global(.seam) { fill: none; stroke: #2d6596; stroke-width: 2.5; cursor: pointer }
.specimen :global(.seam.dry) { stroke: var(--drought-line) }
.specimen :global(.seam.lit) { stroke-width: 4; filter: drop-shadow(0 0 1px #fffbe6) drop-shadow(0 0 2px #fffbe6) drop-shadow(0 0 4px #ffd98a) }

.edge { fill: none; stroke: #fffbe6; stroke-width: 1.3; filter: drop-shadow(0 0 3px #ffd98a); pointer-events: none }
.beam { fill: #fff6d8; fill-opacity: 0.16; stroke: #fff6d8; stroke-opacity: 0.35; stroke-width: 0.6; pointer-events: none }
.spot { fill: none; stroke: #ffd98a; stroke-width: 1.5; filter: drop-shadow(0 0 1px #2b2530); pointer-events: none }

@media (max-width: 600px) {
  .specimen { height: clamp(330px, 100dvh - 490px, 107vw) }
}
