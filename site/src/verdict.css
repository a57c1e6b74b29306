#verdict { outline: none; scroll-margin-top: 22rem }
.outcome { display: flex; flex-wrap: wrap; align-items: center; gap: 0.75rem 1.5rem }
.outcome > :last-child { flex: 1 1 10rem }
.rows { display: flex; gap: 1.125rem }

figure { margin: 0 }

figcaption {
  margin: 0 0 0.25rem;
  color: var(--muted-foreground);
  font-size: 0.8125rem;
  white-space: nowrap;
}

.bottles { display: flex; gap: 1px; font-size: 0.8125rem; font-weight: 700; text-align: center }
.bottles div { width: min(2.125rem, min(9.25rem, 50vw - 2.5rem) / var(--slots)) }
.bottles svg { display: block; width: 100% }

.stars { display: grid; gap: 0.375rem; margin: 0; padding: 0; list-style: none }

.stars li {
  display: flex;
  align-items: center;
  gap: 0.5rem;
  margin: 0;
  color: var(--muted-foreground);
  line-height: 1.2;
}

.stars small { display: block; color: var(--muted-foreground); font-size: 0.75rem }
.stars .won { color: var(--foreground) }
.star { display: flex }
.star :global(svg) { width: 1.625rem; height: 1.625rem; stroke-width: 1.5 }

.won .star :global(svg) {
  fill: #f2c14e;
  stroke: var(--gold);
  animation: pop 0.4s var(--delay, 0.3s) backwards;
}

/* The system's colors leave a picture's own alone, and gold is faint on white. */
@media (forced-colors: active) {
  .won .star :global(svg) { fill: currentColor; stroke: currentColor }
}

.won:nth-child(2) { --delay: 0.55s }
.won:nth-child(3) { --delay: 0.8s }

.giveaway { display: grid; justify-items: start; gap: 0.5rem; font-size: 0.9375rem }
.giveaway p { margin: 0 }

.ear-report {
  display: flex;
  flex-wrap: wrap;
  align-items: center;
  justify-content: space-between;
  gap: 0.5rem 1rem;
  padding-block: 0.5rem;
  border-block: 1px solid var(--rule);
}

.ear-report p { margin: 0; font-weight: 600 }

.good-ear {
  display: flex;
  align-items: center;
  gap: 0.25rem;
  padding: 0.125rem 0.75rem 0.125rem 0.5rem;
  border-radius: 1rem;
  background: var(--good);
  color: var(--sheet);
}

@keyframes pop {
  from { scale: 0; rotate: -90deg }
  70% { scale: 1.25 }
}

@media (prefers-reduced-motion: reduce) {
  .won .star :global(svg) { animation: none }
}
