.rack {
  display: grid;
  grid-auto-flow: column;
  grid-template-columns: auto;
  grid-auto-columns: minmax(0, 1fr);
  gap: 0.4rem 0.6rem;
  padding: 1rem 1rem 2.1rem;
}

.margin, .disk { display: grid; grid-row: 1 / -1; grid-template-rows: subgrid }

.tip { align-self: center; max-width: 6rem; color: var(--dim); font-size: 0.75rem; line-height: 1.2 }

.stripe { display: grid; align-content: center; width: 6rem; line-height: 1.3 }
.stripe b { font-size: 0.85rem; font-weight: 600 }
.stripe small { display: flex; align-items: center; gap: 0.2rem; color: var(--dim); font-size: 0.75rem }
.stripe[data-health="mismatched"] small { color: var(--parity) }
.stripe:is([data-health$="missing"], [data-health="lost"]) small { color: var(--fault) }

.disk {
  padding: 0.45rem 0.45rem 0;
  border: 1px solid var(--seam);
  border-radius: 10px;
  background: linear-gradient(#223041, var(--chassis) 4rem);
  box-shadow: inset 0 1px #ffffff14, 0 4px 12px #0006;
  transition: border-color 0.3s;
}

.disk.failed { border-color: var(--fault); background: #1d1517 }

.faceplate { display: flex; flex-wrap: wrap; align-items: center; gap: 0.25rem 0.4rem; padding-inline-start: 0.2rem }
.faceplate b { flex: 99; font-size: 0.85rem; white-space: nowrap }

/* "Fail" and "Failed" ask for the same room, so that a failure never changes how this wraps. */
.faceplate button { flex: 1 1 2.5rem; min-width: 0; min-height: 1.5rem; padding: 0 0.5rem; border: 1px solid #ff7a5966; background: none; color: var(--fault) }
.faceplate button:enabled:hover { background: var(--fault); color: var(--bench) }
.faceplate button:disabled { border-color: transparent; padding-inline: 0; opacity: 1 }

.lamp { width: 0.5rem; height: 0.5rem; border-radius: 50%; color: #4ade80; background: currentColor; box-shadow: 0 0 8px }
.active .lamp { color: var(--read) }
.failed .lamp { color: var(--fault) }

.cable { --wire: var(--read); position: relative }
.cable.writing { --wire: var(--write); --flow: reverse }
.cable i { position: absolute; left: 50%; background: var(--seam) }
.drop { --heading: 180deg; --travel: 0 12px; top: 1px; width: 3px; height: 0.8rem }
.bus { --heading: 90deg; --travel: 12px 0; top: 0.8rem; width: calc(100% + 1.5rem + 2px); height: 3px }
.disk:last-child .bus { width: calc(50% + 1.45rem + 1px) }

.cable .live {
  z-index: 1;
  background: linear-gradient(var(--heading), var(--wire) 50%, var(--seam) 0) 0 0 / 12px 12px;
}

@media (prefers-reduced-motion: no-preference) {
  .live { animation: flow 0.3s linear 5 var(--flow, normal) }
}

@keyframes flow { to { background-position: var(--travel) } }

@media (width < 56rem) {
  .rack { padding-bottom: 0.6rem }
  .cable i { display: none }
}

@media (width < 40rem) {
  .rack { gap: 0.3rem; padding: 0.5rem }
  .stripe { width: 1rem; justify-items: center }
  .word, .health { position: absolute; width: 1px; height: 1px; overflow: hidden; clip-path: inset(50%) }
  .disk { padding: 0.2rem 0.2rem 0 }
  .faceplate { gap: 0.2rem; padding: 0.1rem }
  .faceplate b { font-size: 0.72rem }
  .faceplate button { flex-basis: 100%; min-height: 1.8rem }
}
