.tape {
  display: grid;
  grid-column: 1 / -1;
  grid-template-columns: 6rem minmax(0, 1fr) auto;
  align-items: center;
  gap: 0.4rem 0.6rem;
  padding: 0.5rem 1rem;
  border-top: 1px solid var(--seam);
}

/* This has room for a backup's count, so that nothing jumps when one begins. */
header { display: grid; align-content: center; height: 2.3rem; line-height: 1.3 }
h2 { display: flex; align-items: center; gap: 0.35rem; margin: 0; font-size: 0.85rem }
header small { color: var(--tape); font-size: 0.75rem; white-space: nowrap }

/* An empty tape is as tall as a filled one, so that nothing jumps when a backup ends. */
ol, p { display: grid; min-height: 2.3rem; margin: 0; padding: 0; border-radius: 5px }
p { place-content: center; border: 1px dashed var(--seam); color: var(--dim); font-size: 0.85rem }
ol { grid-template-columns: repeat(24, minmax(0, 1fr)); gap: 1px; overflow: hidden; list-style: none }

li {
  display: grid;
  place-content: center;
  margin: 0;
  background: var(--tape-fill);
  color: var(--tape);
  font-family: var(--mono);
  line-height: 1.15;
  text-align: center;
}

li b { font-weight: 600 }
li small { color: inherit; font-size: 0.68rem; opacity: 0.8 }

.jobs { display: flex; gap: 0.35rem; white-space: nowrap }

@media (width < 56rem) {
  .tape { grid-template-columns: minmax(0, 1fr) auto }
  ol, p { grid-area: 2 / 1 / auto / -1 }
}

@media (width < 40rem) {
  .tape { padding-inline: 0.5rem }
  ol, p { min-height: 4.6rem }
  ol { grid-template-columns: repeat(12, minmax(0, 1fr)) }
}
