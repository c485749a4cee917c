section {
  display: flex;
  flex-direction: column;
  gap: 0.5rem;
  margin: 1rem 1rem 0.7rem 0;
  padding: 0.6rem 0.75rem 0.75rem;
  border: 1px solid var(--seam);
  border-radius: 10px;
  background: #121b26;
}

header { display: flex; align-items: center; justify-content: space-between }
h2 { display: flex; align-items: center; gap: 0.35rem; margin: 0; color: var(--dim); font-size: 0.85rem }
.state { padding: 0 0.55rem; border-radius: 1rem; background: var(--chassis); color: var(--dim); font-size: 0.78rem }
.state.busy { background: var(--read); color: var(--bench); font-weight: 600 }

/* What this shows has no say in its height, so the buttons stay put from step to step. It has room
   for a caption and the longest sum. The padding is for the current line's ring. */
.display {
  /* The longest sum is a scrub's, with a line for each disk and a total after all but the first.
     A smaller array gets as much room as the four disks that the page opens with. */
  --sum-lines: calc(2 * max(4, var(--disks)) - 1);

  /* This is a line of worksheet.css, with its padding and the gap below it. */
  --sum-line-height: calc(1.2rem + 2px + 2px);

  flex: 1;
  min-height: calc(5.75rem + var(--sum-lines) * var(--sum-line-height));
  margin-inline: -1px;
  padding-inline: 1px;
  contain: size;
  overflow-y: auto;
}

.caption { min-height: 4.6rem; margin-bottom: 0.5rem }

h3 { margin: 0 0 0.15rem; font-size: 0.98rem; overflow-wrap: anywhere }
p { margin: 0; color: #c9d4e0; font-size: 0.9rem; line-height: 1.35 }

.orders { display: grid; grid-template-columns: 1fr 1fr; gap: 0.35rem }
.orders button { padding-inline: 0.45rem; white-space: nowrap }
.hazard:enabled { color: var(--fault) }

@media (width < 56rem) {
  section { margin: 0 0.5rem 0.5rem }
}
