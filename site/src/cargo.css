text { fill: var(--ink); font-size: 15px; font-weight: 700; text-anchor: middle }

.back { fill: #94652f }
.slats { stroke: #6c4720; stroke-width: 3 }
.frame { stroke: #c58f4e; stroke-width: 7 }
.board { fill: #d9a968 }

.check { fill: #c8352b; fill-opacity: 0.55 }
.fabric { stroke: #8e241c; stroke-width: 2; stroke-linejoin: round }
.fold { fill: none; stroke: #5e140f; stroke-opacity: 0.16; stroke-width: 6; stroke-linecap: round }
.tag path { fill: #f3dfae; stroke: #7a5a2a; stroke-width: 1.5; stroke-linejoin: round }
.tag circle { fill: #7a5a2a }
.tag text { font-family: var(--font-heading); font-size: 34px }

/* The cloth flies off, but comes back at once, since there are no bottles under it then. */
.cloth.lifted {
  translate: -300px -230px;
  rotate: -35deg;
  opacity: 0;
  transition: translate 0.8s ease-in, rotate 0.8s ease-in, opacity 0.25s 0.55s;
}

.note circle { fill: var(--level); stroke: var(--ink); stroke-width: 2 }

.stem {
  fill: none;
  stroke: color-mix(in srgb, #fff calc(var(--stars, 0) * 100%), var(--ink));
  stroke-width: 2.5;
  stroke-linecap: round;
  stroke-linejoin: round;
}

.spark { fill: #fff; stroke: var(--ink); stroke-width: 2; stroke-linejoin: round }

@media (prefers-reduced-motion: reduce) {
  .rocking { transform: none }
  .cloth.lifted { transition: none }
}
