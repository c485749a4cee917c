section { display: grid; gap: 0.5rem }
header { display: flex; flex-wrap: wrap; align-items: baseline; justify-content: space-between; gap: 0.25rem 1rem }
h2 { margin: 0; font-size: 1rem }
ul, ol { margin: 0; padding: 0; list-style: none }
li { margin: 0 }

.tally { display: flex; flex-wrap: wrap; gap: 0.25rem 1rem; font-size: 0.85rem }
.tally li { display: flex; align-items: center; gap: 0.35rem }
.swatch { width: 0.8rem; height: 0.8rem; border: 1px solid var(--input); border-radius: 50%; background: var(--fate-fill) }

.characters { display: grid; grid-template-columns: repeat(24, minmax(0, 1fr)); gap: 0 3px; font-family: var(--mono) }
.characters li { display: grid; grid-template-rows: 2.6rem 1.25rem; text-align: center }

.characters b {
  display: grid;
  place-content: center;
  overflow: hidden;
  border: 1px solid var(--border);
  border-radius: 6px;
  background: var(--fate-fill);
  color: var(--fate);
  font-size: 1.25rem;
  font-weight: 600;
  transition: background-color 0.3s;
}

.characters b[data-fate="unwritten"] { border: 1px dashed var(--input) }
.characters b[data-fate="unrestored"], .swatch[data-fate="unrestored"] { border: 1px dashed var(--fate) }
.space b { color: color-mix(in srgb, var(--fate) 35%, transparent) }
.characters small { color: var(--muted-foreground); font-size: 0.85rem }

@media (width < 40rem) {
  .characters { grid-template-columns: repeat(12, minmax(0, 1fr)) }
}
