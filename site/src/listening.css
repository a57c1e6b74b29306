.listening {
  display: flex;
  flex-wrap: wrap;
  align-items: center;
  gap: 0.625rem 1rem;
  padding-block: 0.625rem;
}

.by-ear { display: flex; flex: 1 1 11rem; align-items: center; gap: 0.625rem; line-height: 1.25 }
.by-ear input { flex: none; margin: 0 }
.by-ear b { display: flex; align-items: center; gap: 0.25rem }
.by-ear small { display: block; color: var(--muted-foreground); font-size: 0.8125rem; font-weight: 400 }

.keys { display: flex; flex: 1 1 16rem; align-items: center; gap: 0.25rem }
.caption { margin-inline-end: 0.25rem; color: var(--muted-foreground); font-size: 0.875rem }

.keys button {
  flex: 1;
  min-width: 0;
  padding: 0;
  border: 0;
  border-radius: 4px 4px 10px 10px;
  background: var(--level);
  box-shadow: inset 0 -3px rgb(0 0 0 / 0.2);
  color: var(--ink);
  font-weight: 700;
}

.keys .clink { --level: var(--foreground); flex: 1.6; color: var(--sheet) }
.keys button:active { box-shadow: none; translate: 0 2px }

@media (hover: hover) {
  .keys button:hover { filter: brightness(1.08) }
}
