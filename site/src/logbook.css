#tally b { color: var(--foreground) }
#tally b.settled { color: var(--good) }
#tally b.impossible { color: var(--primary-text) }

.logbook { container: logbook / inline-size; gap: 0.5rem }
.run { padding: 0.375rem 0.625rem; border: 1px solid var(--rule); border-radius: 10px }
.run.test { border: 1px dashed var(--muted-foreground) }
.run header { display: flex; flex-wrap: wrap; align-items: baseline; gap: 0 0.5rem }
.run h3 { margin: 0; font-size: 0.875rem }
.settings { color: var(--muted-foreground); font-size: 0.8125rem }

.instructions { display: grid; gap: 0.5rem; font-size: 0.9375rem }
.instructions p, .instructions ol { margin: 0 }
.instructions ol { display: grid; gap: 0.25rem; padding-inline-start: 1.375rem }
