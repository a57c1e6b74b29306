.ledger { border: 0; background: none; font-size: 0.8125rem }

.ledger :global(th), .ledger :global(td) {
  height: auto;
  padding: 0.0625rem 2px;
  border-color: var(--rule);
  background: none;
  text-align: center;
  vertical-align: middle;
  white-space: nowrap;
}

.ledger :global(th) { font-size: 0.75rem }
.ledger :global(:is(th, td):first-child) { width: 2.75rem }
.ledger :global(:is(tr, td)) { background: none; box-shadow: none }
.replay { height: 1.625rem; min-height: 0; padding-inline: 0.25rem 0.5rem; font-weight: 700 }

.ledger :global(td):has(.marked) { padding-top: 0.1875rem }

.count, .still {
  display: block;
  min-width: 1.75rem;
  border-radius: 5px;
  line-height: 1.3rem;
  text-align: center;
}

.count { background: color-mix(in srgb, var(--level) 25%, transparent) }
.count.some { background: var(--level); color: var(--ink); font-weight: 700 }
.still { color: var(--muted-foreground) }

.fit, .marked {
  display: flex;
  align-items: center;
  justify-content: center;
  gap: 0.125rem;
  color: var(--good);
  font-weight: 600;
}

.marked { gap: 0; font-size: 0.75rem }
b { line-height: 1.3rem }
.fit.misfit, .marked.wrong { color: var(--primary-text) }
.fit.undecided { color: var(--muted-foreground); font-weight: 400 }
.legend { margin: 0; color: var(--muted-foreground); font-size: 0.8125rem }

/* A phone has no room for the speed and the spacing. The trace has them. */
@media (max-width: 34rem) {
  .ledger :global(:is(th, td):nth-child(2)) { display: none }
}

/* The panel is narrow on a phone, and on a small laptop, where the page has two columns. */
@container logbook (max-width: 27rem) {
  .ledger { margin-inline: -0.5rem; padding-inline: 0; font-size: 0.75rem }
  .ledger :global(th), .ledger :global(td) { padding-inline: 1px }
  .ledger :global(th) { font-size: 0.6875rem; line-height: 1.1; white-space: normal }
  .ledger :global(:is(th, td):first-child) { width: auto }
  .ledger :global(td:nth-child(2)) { line-height: 1.1; white-space: normal }
  .count, .still { min-width: 1.625rem }
  .replay { gap: 0.125rem; padding-inline: 0.125rem }
}
