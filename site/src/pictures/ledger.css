.ledger { grid-area: ledger }
.above { color: var(--rose); fill: currentColor }
.below { color: var(--mint); fill: currentColor }
.away { color: var(--water); fill: currentColor }
.bar svg { display: block; width: 100%; height: 12px; margin-top: 4px; border-radius: 6px; background: var(--rule) }
dl { display: flex; flex: 1; flex-direction: column; justify-content: space-evenly; gap: 0; margin: 0 }
dl div { display: flex; flex-wrap: wrap; align-items: baseline; justify-content: space-between }
dt { margin: 0; color: inherit; font-size: 13px }
dd { margin: 0; font: 18px / 1.25 var(--font-heading); font-variant-numeric: inherit }
.note { flex-basis: 100%; color: var(--quiet); font: 11px / 1.2 var(--font-sans) }
.total { padding-top: 5px; border-top: 1px solid var(--rule) }

@media (980px < width <= 1200px) {
  dt { font-size: 12px }
  dd { font-size: 15px }
}
