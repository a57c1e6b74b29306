@import "stet/look";

@palette { color: #b23a2a; gray: warm }

:root {
  --radius: 10px;
  --font-heading: "Iowan Old Style", "Palatino Linotype", Palatino, Georgia, serif;
  --paper: light-dark(#f3ead7, #1d1a17);
  --sheet: light-dark(#fffaf0, #2a2521);
  --rule: light-dark(#dfd0b2, #453d35);
  --ink: #2b2118;
  --good: light-dark(#1c7448, #6fd6a2);
  --gold: light-dark(#b97b00, #f2c14e);
}

html, body { background: var(--paper) }

/* A level has one color wherever it appears. */
.level-1 { --level: #5aa9e6 }
.level-2 { --level: #4cb782 }
.level-3 { --level: #efb93c }
.level-4 { --level: #f0805c }
.level-5 { --level: #c48ad9 }

.panel {
  --glass: light-dark(#f2faf7, #39403f);
  --glass-edge: light-dark(#52706b, #9db8b3);
  display: grid;
  grid-template-columns: minmax(0, 1fr);
  gap: 0.75rem;
  padding: 1rem 1.125rem;
  border: 1px solid var(--rule);
  border-radius: 14px;
  background: var(--sheet);
}

.panel-head {
  display: flex;
  flex-wrap: wrap;
  align-items: baseline;
  justify-content: space-between;
  gap: 0.125rem 1rem;
}

.panel-head h2 { margin: 0; font-family: var(--font-heading); font-size: 1.25rem }
.panel-head p { margin: 0; color: var(--muted-foreground); font-size: 0.875rem }

@media (max-width: 30rem) {
  .panel { padding: 0.75rem }
}

/* A large window gets a larger game. */
@media (min-width: 100rem) and (min-height: 55rem) {
  html { font-size: 115% }
}
