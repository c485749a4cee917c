.transport {
  display: flex;
  flex-wrap: wrap;
  grid-column: 1 / -1;
  align-items: center;
  gap: 0.4rem 1.1rem;
  padding: 0.55rem 1rem;
  border-top: 1px solid var(--seam);
  border-radius: 0 0 13px 13px;
  background: #121b26;

  /* The controls stay in reach when the bench is taller than the window. */
  position: sticky;
  bottom: 0;
  z-index: 2;
}

.buttons { display: flex; gap: 0.25rem }
.play { width: 5.8rem }

.pace { display: flex; align-items: center; gap: 0.6rem }
.pace select { width: auto }

/* This has room for four digits. A longer number spills to the left, and moves nothing. */
.position {
  display: flex;
  justify-content: end;
  width: 6.5rem;
  color: var(--dim);
  font-variant-numeric: tabular-nums;
  white-space: nowrap;
}

@media (width < 40rem) {
  .transport { justify-content: space-between; gap: 0.6rem 0.25rem; padding-inline: 0.6rem }
  .buttons { gap: 0.15rem }
  .play { width: 5.2rem; padding-inline: 0.3rem }
  .position { display: none }
}
