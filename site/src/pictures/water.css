.stream { stroke: #d5efff; stroke-dasharray: 0.1 15.9; stroke-dashoffset: -6; stroke-linecap: round }
.bead { stroke: #f2fbff; stroke-width: 0.06 }
.shine { fill: none; stroke: #fff; stroke-width: 0.16; stroke-linecap: round }

@media (prefers-reduced-motion: no-preference) {
  :global(.playing) .stream { animation: trickle 0.3s linear infinite }
}

@keyframes trickle {
  to { stroke-dashoffset: -22 }
}
