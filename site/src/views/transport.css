.transport {
  display: flex;
  flex-wrap: wrap;
  grid-column: 1 / -1;
  align-items: center;
  gap: 0.4rem 1.1rem;
  padding: 0.55rem 1rem;
  border-top: 1px solid var(--seam);
  border-radius: 0 0 13px 13px;
  background: #121b26;

  /* The controls stay in reach when the bench is taller than the window. */
  position: sticky;
  bottom: 0;
  z-index: 2;
}

.buttons { display: flex; gap: 0.25rem }
.play { width: 5.8rem }

.pace { display: flex; align-items: center; gap: 0.6rem }
.pace select { width: auto }
.position { min-width: 5.8rem; color: var(--dim); font-variant-numeric: tabular-nums; text-align: end }

.track { position: relative; flex: 1 1 14rem; height: 3.1rem }
.ticks, .future, .track input { position: absolute; inset: auto 0 0; height: 1.6rem }
.ticks { display: flex; align-items: end; border-bottom: 1px solid var(--seam) }
.ticks i { flex: 1; min-width: 0; background: linear-gradient(currentColor 0 0) center / 65% 100% no-repeat }
.ticks [data-kind="read"] { height: 35%; color: var(--read) }
.ticks [data-kind="xor"] { height: 55%; color: var(--xor) }
.ticks [data-kind="write"] { height: 85%; color: var(--write) }
.ticks [data-kind="parity"] { height: 85%; color: var(--parity) }
.ticks [data-kind="report"] { height: 85%; color: var(--fault) }

.future { background: #121b26a8 }

.future::before {
  content: "";
  position: absolute;
  inset: -2px auto -4px -2px;
  width: 4px;
  border-radius: 2px;
  background: #fff;
  box-shadow: 0 0 0 2px #121b26, 0 0 10px 2px #fff6;
}

.track input { margin: 0 auto; min-height: 0; opacity: 0; appearance: none; cursor: ew-resize }
.track input::-webkit-slider-thumb { width: 1px; border: 0; appearance: none }
.track input::-moz-range-thumb { width: 1px; border: 0 }
.track:has(input:focus-visible) .ticks { outline: 2px solid var(--ring); outline-offset: 3px }

.marker {
  position: absolute;
  top: 0;
  display: grid;
  place-content: center;
  width: 1.3rem;
  height: 1.3rem;
  min-height: 0;
  padding: 0;
  border: 1px solid #121b26;
  border-radius: 50%;
  background: var(--seam);
  font-size: 0.72rem;
  translate: -50%;
}

/* A fault is often followed at once by a job, so the two lean apart. */
.marker { translate: -20% }
.marker.fault { background: var(--fault); color: var(--bench); translate: -80% }
.marker:hover, .marker:focus-visible { z-index: 1 }

@media (width < 40rem) {
  .transport { justify-content: space-between; gap: 0.6rem 0.25rem; padding-inline: 0.6rem }
  .track { order: -1; flex-basis: 100% }
  .play { width: 5.4rem }
  .position { display: none }
}
