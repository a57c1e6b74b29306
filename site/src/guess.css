.guess { gap: 0.25rem; padding-block: 0.75rem 0.625rem }
.guess header { align-items: center }

.guess footer {
  display: flex;
  align-items: center;
  justify-content: space-between;
  gap: 0.5rem 0.75rem;
  margin-top: 0.25rem;
}

.guess footer button { flex: none }
#advice { margin: 0; color: var(--muted-foreground); font-size: 0.875rem }

@media (max-width: 30rem) {
  .guess footer { flex-direction: column; text-align: center }
}

.picker { position: relative; width: 100% }
.picker svg { display: block; width: 100%; height: 11.5rem }

/* The marks cover the bottle from its base to its shoulder. */
.marks { position: absolute; inset: 33.9% 5% 1.6%; display: flex; flex-direction: column }

.mark {
  position: relative;
  display: flex;
  flex: 1;
  align-items: center;
  justify-content: center;
  gap: 0;
  min-height: 0;
  border-top: 1px dashed color-mix(in srgb, var(--glass-edge) 45%, transparent);
  color: var(--muted-foreground);
  font-size: 0.75rem;
  line-height: 1;
}

.mark input {
  position: absolute;
  inset: 0;
  width: 100%;
  height: 100%;
  margin: 0;
  opacity: 0;
  cursor: pointer;
}

.mark span { pointer-events: none }
.mark.under { color: rgb(43 33 24 / 0.55) }
.mark:has(:checked) { color: var(--ink); font-size: 1.0625rem; font-weight: 800 }
.mark:has(:focus-visible) { outline: 2px solid var(--foreground); border-radius: 4px }

@media (hover: hover) {
  .mark:hover:not(:has(:checked)) { background: color-mix(in srgb, var(--level) 55%, transparent) }
}

/* The sortable list is dressed as a crate, with each bottle's handle on the front board. */
ul.shelf {
  display: flex;
  flex-wrap: nowrap;
  justify-content: center;
  justify-self: center;
  gap: 0.375rem;
  max-width: 100%;
  margin: 0;
  padding: 0 0.75rem;
  border-radius: 0 0 6px 6px;
  background:
    linear-gradient(#d9a968, #c58f4e) bottom / 100% 1.625rem no-repeat,
    linear-gradient(#b57f42 0 0) left bottom / 0.4rem 62% no-repeat,
    linear-gradient(#b57f42 0 0) right bottom / 0.4rem 62% no-repeat;
}

.shelf :global(li.sortable-row) {
  display: flex;
  flex: 0 1 auto;
  flex-direction: column-reverse;
  gap: 0;
  width: 3.625rem;
  min-width: 0;
  padding: 0;
  border: 0;
  background: none;
  box-shadow: none;
}

.shelf :global(button.sortable-handle) {
  width: 100%;
  height: 1.625rem;
  min-height: 0;
  margin: 0;
  color: #5b3a17;
}
