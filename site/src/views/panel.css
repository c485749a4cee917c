section {
  display: flex;
  flex-direction: column;
  gap: 0.5rem;
  margin: 1rem 1rem 0.7rem 0;
  padding: 0.6rem 0.75rem 0.75rem;
  border: 1px solid var(--seam);
  border-radius: 10px;
  background: #121b26;
}

header { display: flex; align-items: center; justify-content: space-between }
h2 { display: flex; align-items: center; gap: 0.35rem; margin: 0; color: var(--dim); font-size: 0.85rem }
.state { padding: 0 0.55rem; border-radius: 1rem; background: var(--chassis); color: var(--dim); font-size: 0.78rem }
.state.busy { background: var(--read); color: var(--bench); font-weight: 600 }

/* These keep their heights, so that nothing jumps from one step to the next. */
.caption { min-height: 4.6rem }
.working { flex: 1; min-height: 10.4rem }

h3 { margin: 0 0 0.15rem; font-size: 0.98rem; overflow-wrap: anywhere }
p { margin: 0; color: #c9d4e0; font-size: 0.9rem; line-height: 1.35 }

.orders { display: grid; grid-template-columns: 1fr 1fr; gap: 0.35rem }
.orders button { padding-inline: 0.45rem; white-space: nowrap }
.hazard:enabled { color: var(--fault) }

@media (width < 56rem) {
  section { margin: 0 0.5rem 0.5rem }
}
