.picker { position: relative; width: 100% }
.picker svg { display: block; width: 100%; height: 11.5rem }

/* The marks cover the bottle from its base to its shoulder. */
.marks { position: absolute; inset: 33.9% 5% 1.6%; display: flex; flex-direction: column }

.mark {
  position: relative;
  display: flex;
  flex: 1;
  align-items: center;
  justify-content: center;
  gap: 0;
  min-height: 0;
  border-top: 1px dashed color-mix(in srgb, var(--glass-edge) 45%, transparent);
  color: var(--muted-foreground);
  font-size: 0.75rem;
  line-height: 1;
}

.mark input {
  position: absolute;
  inset: 0;
  width: 100%;
  height: 100%;
  margin: 0;
  opacity: 0;
  cursor: pointer;
}

.mark span { pointer-events: none }
.mark.under { color: rgb(43 33 24 / 0.55) }
.mark:has(:checked) { color: var(--ink); font-size: 1.0625rem; font-weight: 800 }
.mark:has(:focus-visible) { outline: 2px solid var(--foreground); border-radius: 4px }

@media (hover: hover) {
  .mark:hover:not(:has(:checked)) { background: color-mix(in srgb, var(--level) 55%, transparent) }
}
