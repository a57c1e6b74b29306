#tally b { color: var(--foreground) }
#tally b.settled { color: light-dark(#1c7448, #6fd6a2) }

.cards { display: grid; grid-template-columns: repeat(auto-fill, minmax(min(15rem, 100%), 1fr)); gap: 0.625rem }
.cards:empty { display: none }

.entry { display: flex; flex-direction: column; padding: 0.125rem 0.625rem 0.5rem; border: 1px solid var(--rule); border-radius: 10px }
.entry:first-child { --lane-height: 2rem; grid-column: 1 / -1 }
.entry.playing { border-color: var(--primary); box-shadow: 0 0 0 1px var(--primary) }
.entry header { display: flex; align-items: center; gap: 0.5rem; min-height: 2rem }
.entry h3 { margin: 0; font-size: 0.875rem }
.entry button { margin-inline: auto -0.375rem }
.settings { color: var(--muted-foreground); font-size: 0.8125rem }

.instructions { display: grid; gap: 0.5rem; font-size: 0.9375rem }
.instructions p, .instructions ol { margin: 0 }
.instructions ol { display: grid; gap: 0.25rem; padding-inline-start: 1.375rem }
