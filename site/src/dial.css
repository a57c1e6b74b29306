.dial { display: block; width: 100% }
.axis { stroke: var(--muted-foreground) }

.hump {
  fill: var(--level);
  fill-opacity: 0.08;
  stroke: var(--level);
  stroke-opacity: 0.55;
  stroke-width: 1.5;
  transition: d 0.25s, fill-opacity 0.15s;
}

.hump.shaken { fill-opacity: 0.5; stroke-opacity: 1 }

.needle { transition: translate 0.15s }

.needle path {
  fill: var(--foreground);
  stroke: var(--foreground);
  stroke-width: 2;
  stroke-linejoin: round;
}

.needle circle { fill: var(--level); stroke: var(--foreground); stroke-width: 1.5 }

.label rect { fill: var(--sheet); stroke: var(--level) }

.label text {
  fill: var(--muted-foreground);
  font-size: 12px;
  font-weight: 600;
  text-anchor: middle;
}

.label.shaken rect { fill: var(--level) }
.label.shaken text:not(.rate) { fill: var(--ink) }
.label .rate { font-size: 11px; font-weight: 400 }

@media (max-width: 30rem) {
  .dial { overflow: visible; clip-path: inset(-1rem 0) }
  .label rect, .label text:not(.rate) { scale: 1.45; translate: 0 -9px }
  .label .rate { font-size: 17px; translate: 0 5px }
}
