/* The lanes share one height, so that a replay doesn't move the ledger from under the pointer. */
.lanes {
  display: grid;
  grid-auto-rows: minmax(0, 1fr);
  height: var(--trace-height, 7rem);
  margin: 0;
  padding: 0;
  font-size: 0.75rem;
  list-style: none;
}

li {
  display: grid;
  grid-template-columns: 3.25rem minmax(0, 1fr) 3.375rem;
  align-items: center;
  gap: 0.375rem;
  margin: 0;
}

li:not(:has(.count)) .strip { grid-column: span 2 }

.name {
  border-radius: 1rem;
  background: var(--level, var(--rule));
  color: var(--ink);
  font-size: 0.6875rem;
  font-weight: 600;
  line-height: 1.6;
  text-align: center;
  white-space: nowrap;
}

li:last-child { --level: var(--foreground) }
li:last-child .name { color: var(--sheet) }
.count { font-weight: 700; text-align: end; white-space: nowrap }
.count.zero { color: var(--muted-foreground); font-weight: 400 }

.strip {
  position: relative;
  align-self: stretch;
  background: linear-gradient(to right, color-mix(in srgb, var(--rule) 50%, transparent) 1px, transparent 1px) 0 0 / 12.5%;
}

svg { position: absolute; width: 100%; height: 100% }

path {
  color: light-dark(color-mix(in oklab, var(--level) 78%, black), var(--level));
  fill: currentColor;
  stroke: currentColor;
  stroke-linejoin: round;
  vector-effect: non-scaling-stroke;
}

.pen { position: absolute; inset-block: 0; width: 2px; background: var(--primary) }
