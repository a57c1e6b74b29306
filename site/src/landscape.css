.sky-top { stop-color: var(--sky-top) }
.sky-low { stop-color: var(--sky-low) }
.stars { fill: #fff; opacity: var(--stars, 0) }
.sun, .halo { fill: var(--sun) }
.halo { opacity: 0.25 }
.cloud { fill: #fff; opacity: calc(0.7 - 0.7 * var(--stars, 0)) }
.far { fill: var(--far) }
.near { fill: var(--near) }
.field { fill: var(--field) }
.tree { fill: color-mix(in oklab, var(--near) 72%, #0c2418) }
.wire { stroke: #3d3326; stroke-opacity: 0.45 }
.post { fill: color-mix(in oklab, var(--field) 30%, #6b4c30) }
.earth { fill: #6b5039 }
.tarmac { fill: #55504d }
.stone { fill: #86694e }

.cow { fill: #b9672e }
.fringe { fill: #8f4a1e }
.muzzle { fill: #ebc4a0 }

.cow-limbs, .cow-tail, .horns, .nostrils {
  fill: none;
  stroke: #8f4a1e;
  stroke-width: 2.5;
  stroke-linecap: round;
}

.cow-limbs { stroke-width: 6 }
.horns { stroke: #fbf1da; stroke-width: 3.5 }

.pit { fill: #211a16 }
.concrete { fill: none; stroke: #b5ad9f; stroke-width: 7 }
.beam { stroke: #6d7379; stroke-width: 4 }
.bars { stroke: #dde4ea; stroke-width: 12; stroke-linecap: round }
.gatepost { fill: #d8d5cd }
.sign { fill: #fffaf0; stroke: #c8352b; stroke-width: 5; stroke-linejoin: round }
.sign-bars { stroke: #2b2118; stroke-width: 3.5 }
