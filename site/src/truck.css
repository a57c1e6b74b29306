.paint { fill: #27605c }
.fender { fill: #1a4543 }
.chassis { fill: #26221f }
.stripe { fill: none; stroke: #f0dfb4; stroke-width: 2; stroke-linecap: round }
.window { fill: #d5ecef }
.coat { fill: #7a5335 }
.face { fill: #e5ab82 }
.lamp { fill: #ffe08a }
.headlight { fill: #ffe9a8; opacity: calc(0.25 * var(--stars, 0)) }
.bumper { fill: #d6dade }
.tire { fill: #1f1c1a }
.hub { fill: #f0dfb4 }
.spokes { stroke: #b9a475; stroke-width: 4; stroke-linecap: round }

@media (prefers-reduced-motion: reduce) {
  .body { transform: none }
}
