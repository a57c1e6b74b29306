/* The forecast has room for two lines, so that it never moves the slider from under a finger. */
header.panel-head { align-items: center; margin-block: -0.25rem }

#forecast {
  display: flex;
  flex: 1 1 17rem;
  align-items: center;
  justify-content: end;
  min-height: 2lh;
  line-height: 1.2;
  text-align: end;
}

@media (max-width: 30rem) {
  #forecast { justify-content: start; text-align: start }
}

.settings { display: flex; flex-wrap: wrap; gap: 0.5rem 1.5rem }

.setting {
  display: grid;
  flex: 1 1 auto;
  gap: 0.25rem;
  color: var(--muted-foreground);
  font-size: 0.875rem;
  font-weight: 400;
}

.setting:first-child { flex: 9 1 12rem }
.setting b { color: var(--foreground); font-variant-numeric: tabular-nums }
.setting input { width: 100%; height: 2.25rem; margin: 0 }
.segmented { display: flex; width: 100% }
.segmented button { flex: 1 }

/* A tiny cattle grid, seen from above. */
.bars {
  width: 18px;
  height: 13px;
  background-image: linear-gradient(to right, currentColor 2px, transparent 2px);
}

.actions { display: flex; flex-wrap: wrap; gap: 0.5rem }
.actions :global(button) { flex: 1 1 auto; min-height: 2.625rem }
.actions .drive { flex: 4 1 12rem; font-size: 1rem }

#muted {
  display: flex;
  flex: 1 0 100%;
  align-items: center;
  gap: 0.375rem;
  margin: 0;
  color: var(--primary-text);
  font-size: 0.875rem;
  font-weight: 600;
}
