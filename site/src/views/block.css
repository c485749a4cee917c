.block {
  position: relative;
  display: grid;
  grid-auto-flow: column;
  grid-auto-columns: minmax(0, 1fr);
  gap: 3px;
  width: 100%;
  height: 100%;
  min-height: 2.9rem;
  padding: 0;
  border-radius: 6px;
}

.byte {
  display: grid;
  place-content: center;
  height: 100%;
  border-radius: 5px;
  background: var(--fate-fill, #121b26);
  color: var(--fate, var(--dim));
  font-family: var(--mono);
  line-height: 1.15;
  text-align: center;
  transition: box-shadow 0.12s, background-color 0.3s;
}

.byte[data-fate="intact"] { background: #2b3c52 }
.byte b { font-size: 1.2rem; font-weight: 600 }
.byte small { color: inherit; font-size: 0.68rem; opacity: 0.8 }

.parity .byte:not([data-fate]) { background: #3a3116; color: var(--parity) }
.parity .byte b:only-child { font-size: 1rem }

@media (width < 40rem) {
  .block { gap: 2px }
  .byte b { font-size: 1rem }
  .parity .byte b:only-child { font-size: 0.85rem }
}
