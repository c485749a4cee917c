.rack {
  display: grid;
  grid-auto-flow: column;
  grid-template-columns: auto;
  grid-auto-columns: minmax(0, 14rem);
  justify-content: center;
  gap: 0.4rem 0.6rem;
  padding: 1rem;
}

.margin, .disk { display: grid; grid-row: 1 / -1; grid-template-rows: subgrid }

.stripe { display: grid; align-content: center; width: 6rem; line-height: 1.3 }
.stripe b { font-size: 0.85rem; font-weight: 600 }
.stripe small { display: flex; align-items: center; gap: 0.2rem; color: var(--dim); font-size: 0.75rem }
.stripe[data-health="mismatched"] small { color: var(--parity) }
.stripe:is([data-health$="missing"], [data-health="lost"]) small { color: var(--fault) }

.disk {
  padding: 0.45rem;
  border: 1px solid var(--seam);
  border-radius: 10px;
  background: linear-gradient(#223041, var(--chassis) 4rem);
  box-shadow: inset 0 1px #ffffff14, 0 4px 12px #0006;
  transition: border-color 0.3s;
}

.disk.failed { border-color: var(--fault); background: #1d1517 }

.faceplate { display: flex; flex-wrap: wrap; align-items: center; gap: 0.25rem 0.4rem; padding-inline-start: 0.2rem }
.faceplate b { flex: 1; font-size: 0.85rem; white-space: nowrap }

.lamp { width: 0.5rem; height: 0.5rem; border-radius: 50%; color: #4ade80; background: currentColor; box-shadow: 0 0 8px }
.failed .lamp { color: var(--fault) }

@media (width < 40rem) {
  .rack { gap: 0.3rem; padding: 0.5rem }
  .stripe { width: 1rem; justify-items: center }
  .word, .health { position: absolute; width: 1px; height: 1px; overflow: hidden; clip-path: inset(50%) }
  .disk { padding: 0.2rem }
  .faceplate { gap: 0.2rem; padding: 0.1rem }
  .faceplate b { font-size: 0.72rem }
}
