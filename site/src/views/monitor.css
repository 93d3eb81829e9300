.stand { fill: #4a4780 }
.screen { fill: #0b0a1c; stroke: #4a4780; stroke-width: 1.5 }
.tile:not(.lit) rect { fill: #1f1d3d }
.lit:not(.new) { opacity: var(--old-game-opacity, 1) }
.new rect { stroke: white; stroke-width: 1.5; filter: drop-shadow(0 0 4px #fffa) }
text { fill: var(--night); font-size: 10px; font-weight: 800; text-anchor: middle; dominant-baseline: central }
