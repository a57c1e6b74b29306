.help { width: 38rem; font-size: 0.9375rem }
.help[open] { display: grid; gap: 0.625rem }
h2 { margin: 0; outline: none; font-family: var(--font-heading); font-size: 1.5rem }
h3 { margin: 0.375rem 0 0; font-family: var(--font-heading); font-size: 1.125rem }
p { margin: 0; color: var(--foreground) }
button { justify-self: end }

figure.panel {
  --trace-height: 4.25rem;
  grid-template-columns: 4.75rem minmax(0, 1fr);
  align-items: center;
  gap: 0 0.875rem;
  margin: 0;
  padding: 0.5rem 0.75rem;
}

svg { grid-row: span 2 }
text { fill: currentColor; font-size: 19px; font-weight: 700; text-anchor: middle }
figcaption { margin: 0; color: var(--muted-foreground); font-size: 0.8125rem }

/* On a phone, the trace needs the whole width. */
@media (max-width: 26rem) {
  figure.panel { grid-template-columns: 3.5rem minmax(0, 1fr); row-gap: 0.375rem }
  figure.panel > :global(ul) { grid-column: 1 / -1; order: 1 }
  svg { grid-row: auto }
}
