.page { display: grid; grid-template-columns: minmax(0, 1fr); gap: 0.75rem; max-width: 84rem; margin: 0 auto; padding: 0.875rem 1.25rem 2rem }
.masthead { display: flex; flex-wrap: wrap; align-items: center; gap: 0.25rem 1.5rem }
h1 { margin: 0; font-size: clamp(1.2rem, 4.6vw, 1.625rem) }
.roads { margin-inline-start: auto; border: 0; box-shadow: none }
.tools { display: flex }

.board { display: grid; grid-template-columns: minmax(0, 6fr) minmax(0, 5fr); align-items: start; gap: 1rem }
.column { display: grid; grid-template-columns: minmax(0, 1fr); gap: 0.75rem }

@media (max-width: 58rem) {
  .page { max-width: 44rem; padding-inline: 0.625rem }
  .board { grid-template-columns: minmax(0, 1fr); gap: 0.75rem }
  .masthead { justify-content: space-between; column-gap: 0 }
  .roads { order: 1; justify-content: space-between; width: 100%; gap: 0 }
}
