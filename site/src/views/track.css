.track { position: relative; flex: 1 1 14rem; height: 3.1rem }
.ticks, .future { position: absolute; inset: auto 0 0; height: 1.6rem }
.ticks { display: flex; align-items: end; border-bottom: 1px solid var(--seam) }
.ticks i { flex: 1; min-width: 0; background: linear-gradient(currentColor 0 0) center / 65% 100% no-repeat }
.ticks [data-kind="command"] { height: 100%; background-size: 1px 100%; color: var(--dim) }
.ticks [data-kind="read"] { height: 35%; color: var(--read) }
.ticks [data-kind="xor"] { height: 55%; color: var(--xor) }
.ticks [data-kind="write"] { height: 85%; color: var(--write) }
.ticks [data-kind="parity"] { height: 85%; color: var(--parity) }
.ticks [data-kind="tape"] { height: 70%; color: var(--tape) }
.ticks [data-kind="report"] { height: 85%; color: var(--fault) }

.future { background: #121b26a8 }

.future::before {
  content: "";
  position: absolute;
  inset: -2px auto -4px -2px;
  width: 4px;
  border-radius: 2px;
  background: #fff;
  box-shadow: 0 0 0 2px #121b26, 0 0 10px 2px #fff6;
}

/* The slider covers all of the playhead, which overhangs the ticks. Its padding leaves the thumb's
   middle to run from the middle of the first tick to the middle of the last. */
.track input {
  /* That's half of the playhead's width, and its dark outline. */
  --overhang: calc(2px + 2px);
  --thumb-width: 1px;

  position: absolute;
  inset: auto calc(-1 * var(--overhang)) -6px;
  width: calc(100% + 2 * var(--overhang));
  max-width: none;
  height: calc(1.6rem + 9px);
  min-height: 0;
  margin: 0;
  padding: 0 calc(var(--overhang) + var(--half-tick) - var(--thumb-width) / 2);
  border-radius: 0;
  opacity: 0;
  appearance: none;
  cursor: ew-resize;
}

.track input::-webkit-slider-thumb { width: var(--thumb-width); border: 0; appearance: none }
.track input::-moz-range-thumb { width: var(--thumb-width); border: 0 }
.track:has(input:focus-visible) .ticks { outline: 2px solid var(--ring); outline-offset: 3px }

.marker {
  position: absolute;
  top: 0;
  display: grid;
  place-content: center;
  width: 1.3rem;
  height: 1.3rem;
  min-height: 0;
  padding: 0;
  border: 1px solid #121b26;
  border-radius: 50%;
  background: var(--seam);
  font-size: 0.72rem;
  translate: -50%;
}

.marker.fault { background: var(--fault); color: var(--bench) }
.marker:hover, .marker:focus-visible { z-index: 1 }

@media (width < 40rem) {
  .track { order: -1; flex-basis: 100% }
}
