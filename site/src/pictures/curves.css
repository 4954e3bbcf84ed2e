.curves { grid-area: curves }
.plot { position: relative; flex: 1; margin: 6px 8px 16px 26px; border-block: 1px solid var(--rule); cursor: ew-resize; touch-action: pan-y; user-select: none }
svg { position: absolute; width: 100%; height: 100%; overflow: visible }
path, line { fill: none; vector-effect: non-scaling-stroke }
.above { color: var(--rose) }
.below { color: var(--mint) }
.line { stroke: currentColor; stroke-width: 2; stroke-linecap: round; stroke-linejoin: round }
.past .area { fill: currentColor; opacity: 0.28 }
.forecast .line { stroke-dasharray: 0.5 5 }
.untended .line { stroke: #63807a; stroke-width: 1 }
.marked { fill: var(--brass); fill-opacity: 0.45; stroke: var(--brass); stroke-width: 2 }
.now { stroke: var(--ivory); opacity: 0.7 }

span { position: absolute; color: var(--quiet); font-size: 11px; line-height: 1 }
.meeting { width: 9px; height: 9px; border-radius: 50%; background: var(--brass); box-shadow: 0 0 0 4px #dfbd7d40; translate: -50% -50% }
.height { right: calc(100% + 5px); white-space: nowrap }
.top { top: -5px }
.bottom { bottom: -3px }
.tick { top: calc(100% + 6px); translate: -50% }
.first { left: 6px }

/* The key's row is always there, so that the chart keeps its size when the key appears. */
.legend { position: relative; height: 8px }
.key { top: 0; right: 0 }
.key::before { content: ""; display: inline-block; width: 14px; margin: 3px 4px; border-top: 1px solid #63807a }

@media (forced-colors: active) {
  .now { stroke: CanvasText; stroke-width: 2; opacity: 1 }
  .meeting { forced-color-adjust: none; background: CanvasText; box-shadow: 0 0 0 2px Canvas }

  /* This is dark enough to see on white, and lets the line for the moment show on it in any theme. */
  .marked { fill: #9a7420; stroke: #9a7420 }
}
