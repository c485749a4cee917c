.page {
  display: grid;
  grid-template-columns: 15rem minmax(0, 1fr);
  align-content: start;
  gap: 1rem 1.25rem;
  max-width: 92rem;
  margin-inline: auto;
  padding: 1rem 1.5rem 3rem;
}

header { display: flex; grid-column: 1 / -1; align-items: center; gap: 0.75rem }
hgroup { flex: 1; margin: 0 }
h1 { margin: 0; font-size: 1.35rem; line-height: 1.2 }
hgroup p { margin: 0; color: var(--muted-foreground) }

.logo {
  flex: none;
  box-sizing: content-box;
  width: 1.5rem;
  height: 1.5rem;
  padding: 0.55rem;
  border-radius: 10px;
  background: var(--bench);
  color: var(--parity);
}

main { display: grid; gap: 0.9rem; align-content: start; grid-template-columns: minmax(0, 1fr) }

.bench {
  display: grid;
  grid-template-columns: minmax(0, 1fr) 19.5rem;
  border: 1px solid var(--seam);
  border-radius: 14px;
  background: var(--bench);
  color: var(--foreground);
}

@media (width < 76rem) {
  .page { grid-template-columns: minmax(0, 1fr) }
}

@media (width < 56rem) {
  .bench { grid-template-columns: minmax(0, 1fr) }
}

@media (width < 40rem) {
  .page { padding-inline: 0.6rem }
  header { gap: 0.3rem }
  header button { padding-inline: 0.5rem }
  h1 { font-size: 1.05rem }
  hgroup p { display: none }
  .logo { margin-inline-end: 0.3rem; padding: 0.35rem }
}
