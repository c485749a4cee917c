aside { display: grid; gap: 0.6rem; align-content: start; grid-template-columns: minmax(0, 1fr) }
h2 { display: flex; align-items: center; justify-content: space-between; height: 2rem; margin: 0; font-size: 1rem }
h2 small { color: var(--muted-foreground); font-size: 0.85rem; font-weight: 400 }

.drill-list { display: flex; flex-direction: column; gap: 2px; margin: 0; border: 0; box-shadow: none }

.drill-list :global([role="tab"]) {
  display: flex;
  flex: none;
  justify-content: start;
  gap: 0.55rem;
  min-height: 2.2rem;
  margin: 0;
  padding: 0 0.7rem 0 0.45rem;
  border: 0;
  border-radius: var(--radius);
  box-shadow: none;
}

.drill-list :global([aria-selected="true"]) { background: var(--selected); font-weight: 600 }

.ordinal {
  display: grid;
  place-content: center;
  width: 1.4rem;
  height: 1.4rem;
  border: 1px solid var(--input);
  border-radius: 50%;
  font-size: 0.78rem;
}

.ordinal.done { border-color: transparent; background: var(--success); color: var(--background) }

aside :global([role="tabpanel"]) { margin: 0; padding: 0 }

.briefing {
  display: grid;
  gap: 0.55rem;
  padding: 0.85rem;
  border: 1px solid var(--border);
  border-radius: 12px;
  background: var(--card);
}

.briefing.met { border-color: var(--success-mark); background: var(--success-soft) }
h3 { display: flex; align-items: center; gap: 0.35rem; margin: 0; color: var(--primary-text); font-size: 0.9rem }
.met h3 { color: var(--success) }
p { margin: 0 }
details { margin: 0; padding: 0; border: 0; color: var(--muted-foreground) }
summary { padding: 0.1rem 0 }
.row { --gap: 0.3rem }

@media (40rem <= width < 76rem) {
  .briefing { grid-template-columns: 1fr auto; gap: 0.2rem 1rem; padding-block: 0.6rem }
  .briefing > * { grid-column: 1 }
  .briefing > .row { grid-area: 1 / 2 / span 3; align-self: center }
  summary { width: fit-content }
}

@media (width < 76rem) {
  h2 { display: none }
  .drill-list { flex-direction: row; overflow-x: auto }
}
