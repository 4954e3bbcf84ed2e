.scene { display: block; width: 100%; height: 100%; min-height: 0; border-radius: 14px; background: #2b2530 }
.stone { stroke: #7d5f55; stroke-width: 0.8; stroke-linejoin: round }
.flute { fill: #fff; fill-opacity: 0.1; stroke: #a98770; stroke-opacity: 0.3 }
.stones.met { filter: drop-shadow(0 0 14px #ffe9b8); transition: filter 2s }
.beam { fill: #fff6d8; opacity: 0.16 }
.puddle { fill: #8fc6ea; fill-opacity: 0.75; stroke: #f2fbff; stroke-width: 1.5 }
.puddle.dry { fill: #b98b66; fill-opacity: 0.4; stroke: none }
.string { stroke: var(--brass) }
.trickle { stroke: #d5efff; stroke-width: 3; stroke-dasharray: 0.1 9; stroke-linecap: round }
.handle { fill: none; stroke: #fbf3e4; stroke-width: 3 }

.plaque text { fill: #1b5248; font: italic 16px var(--font-heading); font-variant-numeric: inherit; text-anchor: middle }
.plaque .large { fill: #a8405c; font-size: 30px; font-style: normal }
.plaque .middling { fill: #a8405c; font-size: 19px; font-style: normal }

@media (max-width: 980px) {
  .scene { height: auto; max-height: max(100dvh - 300px, 58vw) }
}
