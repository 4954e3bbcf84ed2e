.one-drop { grid-area: drop }
.above { color: var(--rose); fill: currentColor }
.below { color: var(--mint); fill: currentColor }
.away { color: var(--water); fill: currentColor }
.grain.away { fill-opacity: 0.6 }
.old-stone { fill: #5f7370 }
.water { fill: #1c4660; stroke: var(--water); stroke-width: 0.035; stroke-linejoin: round }
.water.dry { fill: none; stroke: var(--drought); stroke-dasharray: 0.1 }
.leader { stroke: currentColor; stroke-dasharray: 1 4; stroke-linecap: round }
.panel .amount { fill: currentColor; font: 25px var(--font-heading); font-variant-numeric: inherit }
.panel .place { font-size: 14px }

@media (forced-colors: active) {
  .panel .amount { fill: CanvasText }
}
