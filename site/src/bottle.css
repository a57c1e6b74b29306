.glass, .lip { fill: var(--glass, #f2faf7); stroke: var(--glass-edge, #52706b); stroke-width: 1.3 }
.liquid { fill: var(--level); transition: d 0.25s, fill 0.25s }
.shine { stroke: #fff; stroke-opacity: 0.5; stroke-width: 2.2; stroke-linecap: round }
