.scene { position: relative; overflow: hidden; border-radius: 14px }
svg { display: block; width: 100%; aspect-ratio: 800 / 370 }

.banner {
  position: absolute;
  inset: 0.625rem 0.625rem auto auto;
  margin: 0;
  padding: 0.125rem 0.75rem;
  border-radius: 1rem;
  background: var(--sheet);
  font-size: 0.8125rem;
  font-weight: 600;
}

/* The roads follow one day, from morning until night. */
.road-dairy {
  --sky-top: #8ec9ea;
  --sky-low: #fdf0cf;
  --sun: #fff3b8;
  --far: #a9cbb4;
  --near: #86b56c;
  --field: #a3c765;
}

.road-orchard {
  --sky-top: #5fb0e8;
  --sky-low: #d5eef7;
  --sun: #fffbe0;
  --far: #8dbba6;
  --near: #5fa05a;
  --field: #c9c55e;
}

.road-moor {
  --sky-top: #9fb0cf;
  --sky-low: #f5e2cb;
  --sun: #fff1d0;
  --far: #a79bc0;
  --near: #946f9e;
  --field: #a8a05e;
}

.road-ridge {
  --sky-top: #6f63a8;
  --sky-low: #ffb877;
  --sun: #ffe2a0;
  --far: #b9738a;
  --near: #7d5470;
  --field: #a0794f;
  --stars: 0.2;
}

.road-night {
  --sky-top: #0f1735;
  --sky-low: #47599a;
  --sun: #f2f0dc;
  --far: #33427a;
  --near: #2a3560;
  --field: #48607a;
  --stars: 0.9;
}

/* A phone gets a closer view of the truck. */
@media (max-width: 30rem) {
  svg { aspect-ratio: 620 / 370 }
}
