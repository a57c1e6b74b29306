.page {
  display: grid;
  grid-template-columns: minmax(0, 1fr);
  gap: 0.75rem;
  max-width: 84rem;
  margin: 0 auto;
  padding: 0.875rem 1.25rem 2rem;
}

.masthead { display: flex; flex-wrap: wrap; align-items: center; gap: 0.25rem 1.5rem }
h1 { margin: 0; font-size: clamp(1.2rem, 4.6vw, 1.625rem) }
.roads { margin-inline-start: auto; border: 0; box-shadow: none }

.roads :global([role=tab]) {
  display: grid;
  justify-items: center;
  gap: 0;
  height: auto;
  padding-block: 0.125rem 0.25rem;
}

.awards { display: flex; align-items: center; gap: 2px; height: 0.875rem }

.good-ear {
  display: flex;
  padding: 2px;
  border-radius: 50%;
  background: var(--good);
  color: var(--sheet);
}

.good-ear :global(svg) { width: 0.6875rem; height: 0.6875rem; stroke-width: 2.75 }

/* A star that's won is solid, and any other is hollow, so they differ without color too. */
.best, .best span { display: flex }
.best { color: var(--muted-foreground) }
.best :global(svg) { width: 0.75rem; height: 0.75rem }
.best .won { color: var(--gold) }
.best .won :global(svg) { fill: currentColor }

/* The chosen tab keeps the page's own colors, which would be faint on the system's highlight. */
@media (forced-colors: active) {
  .best, .best .won { color: inherit }
}

.board {
  display: grid;
  grid-template-columns: minmax(0, 6fr) minmax(0, 5fr);
  align-items: start;
  gap: 1rem;
}

.column { display: grid; grid-template-columns: minmax(0, 1fr); gap: 0.75rem }
.answer, .result { order: -1 }

/* In one column, the guess follows the traces, and the result follows the picture. */
@media (max-width: 58rem) {
  /* The room at the bottom lets Pack for a friend scroll clear of a toast. */
  .page { max-width: 44rem; padding-inline: 0.625rem; padding-bottom: 7.5rem }
  .board { grid-template-columns: minmax(0, 1fr); gap: 0.75rem }
  .column { display: contents }
  .answer { order: 0 }
  .picture { order: -2 }
  .masthead { justify-content: space-between; column-gap: 0 }
  .roads { order: 1; justify-content: space-between; width: 100%; gap: 0 }
}
