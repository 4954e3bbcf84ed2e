/* The lens waits at one side, comes forward for the last drop, and then draws back from the column. */
.lens { transform: translate(624px, 412px) }
.lens.final:not(.met) { transform: translate(400px, 412px) scale(1.18) }

.tip { stroke: #7d5f55 }
.power, .countdown { fill: #1b5248; font: 16px var(--font-heading); text-anchor: middle }
.yardstick { fill: var(--mint); fill-opacity: 0.1; stroke: var(--mint); stroke-opacity: 0.55 }
.yardstick.named { stroke: var(--brass); stroke-opacity: 1; stroke-width: 1.5 }
.ring-key circle { fill: none; stroke: var(--brass); stroke-width: 1.5 }
.name { fill: var(--brass); font: italic 15px var(--font-heading); text-anchor: middle }
.halo { fill: #ffe9b820; stroke: #ffd98a; stroke-width: 1.5 }

@media (prefers-reduced-motion: no-preference) {
  .lens { transition: transform 0.9s ease-in-out }
  .lens.met { transition-delay: 2.5s }
  .met .tip { transition: translate 0.7s ease-out }
  .touch { animation: spread 1.6s 0.6s ease-out backwards }
}

@keyframes spread {
  from { scale: 0 }
}
