.shadow { fill: #06302e; opacity: 0.4 }
.rim { fill: none; stroke: #b8945a }
.rim-shine { fill: none; stroke: #f6e2b0 }
.tag { fill: #fbf3e4; stroke: #b8945a; stroke-width: 2 }
.depths, .tag.inverse { fill: #0f3a37 }
