/* It takes the color of its cell's level, if it has one. */
select.count-field {
  --tint: var(--level, var(--muted-foreground));
  appearance: none;
  display: block;
  width: 100%;
  min-width: 1.625rem;
  max-width: 2.5rem;
  height: 1.875rem;
  min-height: 0;
  margin: 0.0625rem auto;
  padding: 0;
  border: 1px solid color-mix(in oklab, var(--tint) 70%, var(--foreground));
  border-radius: 6px;
  background: color-mix(in srgb, var(--tint) 20%, var(--sheet));
  box-shadow: none;
  color: var(--foreground);
  font-size: 1rem;
  font-weight: 700;
  line-height: 1;
  text-align: center;
  text-align-last: center;
  cursor: pointer;
}

select.count-field.some { background: var(--tint); color: var(--ink) }
select.count-field.blank { border-style: dashed; color: var(--muted-foreground); font-weight: 400 }
option { background: var(--sheet); color: var(--foreground) }

/* The browser's own list keeps its keys from the page. This one lets the page hear them. */
@supports (appearance: base-select) {
  select.count-field { display: flex; align-items: center; justify-content: center }
  select.count-field, select.count-field::picker(select) { appearance: base-select }
  select.count-field::picker-icon, option::checkmark { display: none }

  select.count-field::picker(select) {
    margin-block: 2px;
    padding: 2px;
    border: 1px solid var(--muted-foreground);
    border-radius: 8px;
    background: var(--sheet);
  }

  option {
    justify-content: center;
    min-width: 2.75rem;
    min-height: 2rem;
    border-radius: 6px;
    font-weight: 400;
    outline-offset: -2px;
  }

  option:hover { background: var(--rule) }
  option:checked { background: var(--rule); font-weight: 700 }
}
