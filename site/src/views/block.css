.block {
  position: relative;
  display: grid;
  grid-auto-flow: column;
  grid-auto-columns: minmax(0, 1fr);
  gap: 3px;
  width: 100%;
  height: 100%;
  min-height: 2.9rem;
  padding: 0;
  border-radius: 6px;
  cursor: pointer;
}

.block:disabled { opacity: 1; cursor: default }
.block:enabled:hover, .block[aria-expanded="true"] { outline: 2px dashed var(--fault); outline-offset: 1px }

.byte {
  display: grid;
  place-content: center;
  height: 100%;
  border-radius: 5px;
  background: var(--fate-fill, #121b26);
  color: var(--fate, var(--dim));
  font-family: var(--mono);
  line-height: 1.15;
  text-align: center;
  transition: box-shadow 0.12s, background-color 0.3s;
}

.byte[data-fate="intact"] { background: #2b3c52 }
.byte[data-fate="unwritten"] { background: #121b26 }
.byte[data-fate="unrestored"] { outline: 1px dashed var(--fate); outline-offset: -1px }
.byte b { font-size: 1.2rem; font-weight: 600 }
.byte small { color: inherit; font-size: 0.68rem; opacity: 0.8 }

.byte.parity:not([data-fate]) { background: #3a3116; color: var(--parity) }
.byte .hex { font-size: 1rem; line-height: 1.38rem }
.byte .word { font-family: var(--font-sans) }

.byte[data-activity="in_use"] { box-shadow: inset 0 0 0 1px #ffffff59 }
.byte[data-activity="reading"] { box-shadow: 0 0 0 2px var(--read), 0 0 14px var(--read) }
.byte[data-activity="writing"] { box-shadow: 0 0 0 2px var(--write), 0 0 14px var(--write) }

@media (prefers-reduced-motion: no-preference) {
  .byte[data-activity="writing"] b { animation: land 0.3s ease-out }
}

@keyframes land { from { opacity: 0; scale: 1.8 } }

@media (width < 40rem) {
  .block { gap: 2px }
  .byte b { font-size: 1rem }
  .byte .hex { font-size: 0.85rem }
  .byte .word { display: none }
}
